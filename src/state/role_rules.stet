// Who may make each change. These rules are checked as it's saved, and aren't proved, since a proof
// can't tie the caller to the route's own check.
part of state

fn check_roles(before: State, after: State, edit tx: Tx) {
  State { stories, archive, .. } = after

  by_member = stories.all_changes(before.stories, (_, _, _) => tx.user_id != "")
  tx.guard_rule("only a member changes a story", by_member)

  is_desk = tx.role >= Role.desk.rank
  none_deleted = stories.all_changes(before.stories, (_, _, story) => story is not none)
  tx.guard_rule("only the desk deletes a story", is_desk or none_deleted)

  same_editions = stories.all_changes(before.stories, (_, was, now) => match (was, now) {
    (_, none) => true
    (none, some(story)) => story.editions.is_empty()
    (some(earlier), some(story)) => story.editions == earlier.editions
  })

  tx.guard_rule("only the desk changes editions", is_desk or same_editions)

  same_words = all_edits(before, after, leaves_desk_words)
  tx.guard_rule("only the desk writes or discards a rewording", is_desk or same_words)

  same_cuts = all_edits(before, after, leaves_cuts)
  tx.guard_rule("only the desk makes or lifts a cut", is_desk or same_cuts)

  same_runs = archive.runs.all_changes(before.archive.runs, (_, _, _) => false)
  tx.guard_rule("only the desk records a run", is_desk or same_runs)

  same_notes = archive.notes.all_changes(before.archive.notes, (_, _, _) => false)
  tx.guard_rule("only the desk notes a correction", is_desk or same_notes)
}

// What a correction or a removal does to the desk's words is left to `ends_stale_rewordings`,
// `raises_right_conflicts` and `raises_right_orphans`.
fn leaves_desk_words(before: Story, after: Story) -> Bool {
  none_on_new_sentences = after.sentences.all(now => {
    now.id <= before.last_id or (now.rewordings.is_empty() and now.conflicts.is_empty())
  })

  orphans_stay = every key, _ in before.orphans { after.orphans.has(key) }
  none_on_new_sentences and orphans_stay and all_sentences(before, after, (was, now) => {
    now.text != was.text or (now.rewordings == was.rewordings and now.conflicts == was.conflicts)
  })
}

// A cut may go with its sentence, whoever removes that.
fn leaves_cuts(before: Story, after: Story) -> Bool {
  after.sentences.all(now => now.id <= before.last_id or now.cut_from.is_empty())
    and all_sentences(before, after, (was, now) => now.cut_from == was.cut_from)
}
