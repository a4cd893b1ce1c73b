// Two rules about cuts that each span a change and a read. Nothing calls these functions, which
// are only here to be proved.
part of edition

// No edit that leaves `required` and `needs` alone brings a cut sentence back, whichever sentence
// it corrects.
fn correction_leaves_cut_out(
  take story: Story,
  name: Str,
  id: Int,
  corrected: Int,
  change: Edit,
  made_in: Str?,
) -> ProofOnly<Bool> {
  require change.required is none and change.needs is none
  claim if succeeds { result }

  before = view(story, name)
  spec was_out = story.has_cut(name, id) and not shows(lines_in(before), id)
  story.apply(corrected, change, made_in)
  prove story.is_complete(ids_of(lines_in(before)))
  after = view(story, name)
  proof_only(not was_out or not shows(lines_in(after), id))
}

// Whenever a cut is accepted, the edition then leaves its sentence out.
fn accepted_cut_is_left_out(take story: Story, name: Str, id: Int) -> ProofOnly<Bool> {
  claim if succeeds { result }

  spec uncut = story
  story.cut(name, id)
  prove every ids: SpecSet<Int> { story.is_complete(ids) == uncut.is_complete(ids) }

  after = view(story, name)
  proof_only(not shows(lines_in(after), id))
}
