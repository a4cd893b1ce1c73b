// One sentence of a story's master text, with the editions' rewordings, conflicts and cuts of it.
import json { Json }
import server/store
import ./prose { NonBlankWording, Wording }
import ./refusal { Refusal }

// 1 is the most important.
pub type Priority = Int where 1 <= it <= 9

// The ids of the sentences that one can't appear without.
pub type Needs = List<Int> where it.size <= 20, "can't list more than 20 sentences"

pub data Draft is Json {
  text: NonBlankWording,
  priority: Priority = 5,
  required: Bool = false,
  needs: Needs = [],
}

// A rewording that has been set aside, with the shared text that it was written for.
pub data Conflict { rewording: Wording, source: Wording }

// A conflict whose sentence has been removed, with that sentence's last revision.
pub data Orphan { conflict: Conflict, revision: Int }

// What the desk wrote for a sentence in one edition: a current rewording, or one in a conflict.
pub data DeskWords { text: Wording, is_current: Bool }

pub fn Conflict.desk_words(self) -> DeskWords { DeskWords { text: @rewording, is_current: false } }

// Whether `previous` quotes the desk's words, given an edition's rewording and conflict. It may be
// left out unless they're current.
pub spec fn knows_desk_words(previous: Str?, rewording: Wording?, conflict: Conflict?) -> Bool {
  quoted = previous else return rewording is none
  rewording == quoted or conflict?.rewording == quoted
}

// Only a current rewording has to be quoted, but a quotation that's sent has to be right.
pub fn check_previous(previous: Str?, words: DeskWords?) {
  has_to_match = previous is not none or words?.is_current == true
  if has_to_match and previous != words?.text { fail Refusal.rewording_changed }
}

// An edition has a rewording of a sentence, a conflict, or neither. Both are keyed by its name.
pub type Sentence {
  pub readonly id: Int,
  pub readonly revision: Int = 1,
  pub readonly text: Wording,
  pub readonly priority: Priority,
  pub readonly required: Bool,
  pub readonly needs: Needs,
  pub readonly rewordings: Map<Text, Wording> = Map(),
  pub readonly conflicts: Map<Text, Conflict> = Map(),
  pub readonly cut_from: Set<Text> = Set(),  // The names of the editions that the desk cut it from.
}
  claim every edition, _ in @rewordings { not @conflicts.has(edition) }

  // No rewording outlasts a correction.
  claim every method { @text == old @text or @rewordings.is_empty() }

  // New text always has a new revision.
  claim every method {
    @revision > old @revision or (@revision == old @revision and @text == old @text)
  }

pub Sentence is store.Row

// Whether a sentence is just what was drafted, and no edition has reworded it or cut it.
pub spec fn is_drafted(sentence: Sentence, draft: Draft) -> Bool {
  sentence.revision == 1
    and sentence.text == draft.text
    and sentence.priority == draft.priority
    and sentence.required == draft.required
    and sentence.needs == draft.needs
    and sentence.rewordings.is_empty()
    and sentence.conflicts.is_empty()
    and sentence.cut_from.is_empty()
}

pub fn Sentence.new(id: Int, draft: Draft) -> Sentence {
  Draft { text, priority, required, needs } = draft
  Sentence { id, text, priority, required, needs }
}

// A change to a shared sentence. `revision` is the one that its author saw, and a field that's
// left out stays as it is. `replaces` quotes the shared text that its author means to change.
pub data Edit {
  revision: Int,
  replaces: Text? = none,
  text: NonBlankWording? = none,
  priority: Priority? = none,
  required: Bool? = none,
  needs: Needs? = none,
}

pub Edit is Json { null_is_none = false }

pub fn Sentence.check_revision(self, seen: Int) {
  if seen != @revision { fail Refusal.stale_revision(@revision) }
}

// Returns what an edit asks of the shared sentence, given the edition that its author was reading.
// An old revision is reported first, since its author may not have seen this text or its rewording.
pub fn Sentence.shared_edit(self, change: Edit, made_in: Str?) -> Edit {
  @check_revision(change.revision)
  if change.replaces is some(quoted) and quoted != @text { fail Refusal.wrong_source }

  name = made_in else return change
  rewording = @rewordings.get(name) else return change
  text = change.text else return change
  if text == rewording { return Edit { ..change, text: none } }

  // Sending the shared text again is no correction, so the rewording would stay on top of it.
  if text == @text { fail Refusal.stays_hidden }
  if change.replaces is none { fail Refusal.source_not_quoted }
  change
}

// Whether `now` has each field that the edit gives, and the others as they were, in a new revision.
pub spec fn is_edited(was: Sentence, now: Sentence, change: Edit) -> Bool {
  now.id == was.id
    and now.revision == was.revision + 1
    and now.text == (change.text else was.text)
    and now.priority == (change.priority else was.priority)
    and now.required == (change.required else was.required)
    and now.needs == (change.needs else was.needs)
    and identical(now.cut_from, was.cut_from)
}

// Whether a correction has turned each rewording into a conflict that has the desk's words, and
// left the earlier conflicts. If the text is the same, so are the rewordings and the conflicts.
pub spec fn conflicts_follow_text(was: Sentence, now: Sentence) -> Bool {
  if now.text == was.text {
    return identical(now.rewordings, was.rewordings) and identical(now.conflicts, was.conflicts)
  }

  now.rewordings.is_empty() and every edition: Text {
    if was.rewordings.get(edition) is some(rewording) {
      now.conflicts.get(edition) == Conflict { rewording, source: was.text }
    } else {
      now.conflicts.get(edition) == was.conflicts.get(edition)
    }
  }
}

pub fn Sentence.apply(edit self, change: Edit) {
  // Only someone who has seen the latest revision changes it, and nobody else has seen theirs.
  claim succeeds == (change.revision == old @revision)
  claim if succeeds { is_edited(old self, self, change) } else { identical(self, old self) }

  // A correction turns each rewording into a conflict, and nothing else raises or clears one.
  claim conflicts_follow_text(old self, self)

  @check_revision(change.revision)
  if change.text is some(text) and text != @text {
    for edition, rewording in @rewordings {
      invariant every name: Text {
        if not _rest.has(name) and @rewordings.get(name) is some(words) {
          @conflicts.get(name) == Conflict { rewording: words, source: @text }
        } else {
          @conflicts.get(name) == (old @conflicts).get(name)
        }
      }

      @conflicts[edition] = Conflict { rewording, source: @text }
    }

    @rewordings.clear()
    @text = text
  }

  if change.priority is some(priority) { @priority = priority }
  if change.required is some(required) { @required = required }
  if change.needs is some(needs) { @needs = needs }
  @revision += 1
}

// Whether this is all that an edition should have left of a removed sentence: its rewording as a
// conflict, or the conflict that it already had, or else nothing.
pub spec fn is_right_orphan(was: Sentence, edition: Str, orphan: Orphan?) -> Bool {
  kept = orphan else return not was.rewordings.has(edition) and not was.conflicts.has(edition)
  kept.revision == was.revision
    and if was.rewordings.get(edition) is some(rewording) {
      kept.conflict == Conflict { rewording, source: was.text }
    } else {
      was.conflicts.get(edition) == kept.conflict
    }
}

// What an edition keeps if this sentence is removed.
pub fn Sentence.orphan_in(self, edition: Str) -> Orphan? {
  claim is_right_orphan(self, edition, result)

  conflict = match @rewordings.get(edition) {
    some(rewording) => Conflict { rewording, source: @text }
    none => try @conflicts.get(edition)
  }

  Orphan { conflict, revision: @revision }
}

pub fn Sentence.has_desk_words(self, edition: Str) -> Bool {
  @rewordings.has(edition) or @conflicts.has(edition)
}

pub fn Sentence.desk_words(self, edition: Str) -> DeskWords? {
  if @rewordings.get(edition) is some(text) { return DeskWords { text, is_current: true } }
  @conflicts.get(edition)?.desk_words()
}

spec fn same_shared(was: Sentence, now: Sentence) -> Bool {
  (now.id, now.revision, now.text) == (was.id, was.revision, was.text)
    and (now.priority, now.required, now.needs) == (was.priority, was.required, was.needs)
}

// Whether one edition now has this rewording and no conflict, while the shared sentence and each
// other edition's rewording or conflict are as they were.
pub spec fn is_settled(was: Sentence, now: Sentence, edition: Str, rewording: Wording?) -> Bool {
  same_shared(was, now)
    and now.rewordings.get(edition) == rewording
    and not now.conflicts.has(edition)
    and every other: Text {
      if other != edition {
        now.rewordings.get(other) == was.rewordings.get(other)
          and now.conflicts.get(other) == was.conflicts.get(other)
      }
    }
}

// Whether a sentence has been edited and kept its cuts, or has kept its revision and gained no
// conflict.
pub spec fn may_become(was: Sentence, now: Sentence) -> Bool {
  if now.revision > was.revision {
    return conflicts_follow_text(was, now) and now.cut_from == was.cut_from
  }

  same_shared(was, now)
    and every edition, conflict in now.conflicts { was.conflicts.get(edition) == conflict }
}

// This also settles the edition's conflict. It leaves the revision alone, so that the desk's work
// never holds up a correction.
pub fn Sentence.reword(
  edit self,
  edition: Str,
  revision: Int,
  text: NonBlankWording,
  previous: Str? = none,
) {
  // A rewording that was written before a correction can't arrive after it.
  spec current = (old @rewordings).get(edition)
  spec is_informed = knows_desk_words(previous, current, (old @conflicts).get(edition))
  claim succeeds == (revision == old @revision and (is_informed or current == text))
  claim if succeeds { is_settled(old self, self, edition, text) } else { identical(self, old self) }
  claim identical(@cut_from, old @cut_from)

  @check_revision(revision)
  if @rewordings.get(edition) != text { check_previous(previous, @desk_words(edition)) }
  _ = @conflicts.swap_remove(edition)
  @rewordings[edition] = text
}

// The edition goes back to the shared text, which also settles its conflict.
pub fn Sentence.drop_desk_words(edit self, edition: Str) {
  claim is_settled(old self, self, edition, none) and identical(@cut_from, old @cut_from)

  _ = @rewordings.swap_remove(edition)
  _ = @conflicts.swap_remove(edition)
}

pub spec fn same_other_cuts(was: Sentence, now: Sentence, edition: Str) -> Bool {
  every other: Text {
    other == edition or now.cut_from.has(other) == was.cut_from.has(other)
  }
}

// Whether one edition has now cut the sentence, or hasn't, and nothing else about it has changed.
pub spec fn is_cut_set(was: Sentence, now: Sentence, edition: Str, is_cut: Bool) -> Bool {
  now.cut_from.has(edition) == is_cut
    and same_other_cuts(was, now, edition)
    and same_shared(was, now)
    and identical(now.rewordings, was.rewordings)
    and identical(now.conflicts, was.conflicts)
}

pub fn Sentence.cut(edit self, edition: Str) {
  claim is_cut_set(old self, self, edition, true)

  @cut_from.add(edition)
}

pub fn Sentence.lift_cut(edit self, edition: Str) {
  claim is_cut_set(old self, self, edition, false)

  @cut_from.swap_remove(edition)
}
