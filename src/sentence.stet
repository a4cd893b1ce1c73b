// One sentence of a story's master text.
import json { Json }
import server/store
import ./prose { Wording }
import ./refusal { Refusal }

// 1 is the most important.
pub type Priority = Int where 1 <= it <= 9

// The ids of the sentences that one can't appear without.
pub type Needs = List<Int> where it.size <= 20, "can't list more than 20 sentences"

pub data Draft is Json {
  text: Wording,
  priority: Priority = 5,
  required: Bool = false,
  needs: Needs = [],
}

pub type Sentence {
  pub readonly id: Int,
  pub readonly revision: Int = 1,
  pub readonly text: Wording,
  pub readonly priority: Priority,
  pub readonly required: Bool,
  pub readonly needs: Needs,
}

pub Sentence is store.Row

pub fn Sentence.new(id: Int, draft: Draft) -> Sentence {
  Draft { text, priority, required, needs } = draft
  Sentence { id, text, priority, required, needs }
}

// A change to a shared sentence. `revision` is the one that its author saw, and a field that's
// left out stays as it is.
pub data Edit {
  revision: Int,
  text: Wording? = none,
  priority: Priority? = none,
  required: Bool? = none,
  needs: Needs? = none,
}

pub Edit is Json { null_is_none = false }

pub fn Sentence.check_revision(self, seen: Int) {
  if seen != @revision { fail Refusal.stale_revision(@revision) }
}

pub fn Sentence.apply(edit self, change: Edit) {
  // Only someone who has seen the latest revision changes it, and nobody else has seen theirs.
  claim succeeds == (change.revision == old @revision)
  claim if succeeds { @revision > old @revision } else { identical(self, old self) }
  claim if succeeds and change.text is some(text) { @text == text }

  @check_revision(change.revision)
  if change.text is some(text) { @text = text }
  if change.priority is some(priority) { @priority = priority }
  if change.required is some(required) { @required = required }
  if change.needs is some(needs) { @needs = needs }
  @revision += 1
}
