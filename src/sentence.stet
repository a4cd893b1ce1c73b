// One sentence of a story's master text.
import json { Json }
import server/store
import ./prose { Wording }

// 1 is the most important.
pub type Priority = Int where 1 <= it <= 9

// The ids of the sentences that one can't appear without.
pub type Needs = List<Int> where it.size <= 20, "can't list more than 20 sentences"

pub data Draft is Json {
  text: Wording,
  priority: Priority = 5,
  required: Bool = false,
  needs: Needs = [],
}

pub type Sentence {
  pub readonly id: Int,
  pub readonly revision: Int = 1,
  pub readonly text: Wording,
  pub readonly priority: Priority,
  pub readonly required: Bool,
  pub readonly needs: Needs,
}

pub Sentence is store.Row

pub fn Sentence.new(id: Int, draft: Draft) -> Sentence {
  Draft { text, priority, required, needs } = draft
  Sentence { id, text, priority, required, needs }
}
