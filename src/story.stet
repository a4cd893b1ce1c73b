// A story, and the changes that can be made to it.
import server/store
import ./prose { Title }
import ./refusal { Refusal }
import ./sentence { Draft, Sentence }

const max_sentences = 1_000

pub type Story {
  pub title: Title,
  pub readonly sentences: List<Sentence>,  // The master text, in reading order.
  last_id: Int,                            // An id isn't used again once its sentence is removed.
}
  // Every sentence that another depends on is in the story.
  // allow(slow-guard): a story has at most 1,000 sentences.
  claim every sentence in @sentences {
    every need in sentence.needs { @sentences.any(other => other.id == need) }
  }

pub Story is store.Row

// The sentences get the ids 1, 2, 3 and so on, which is how the drafts name each other.
pub fn Story.new(title: Title, drafts: [Draft]) -> Story {
  if drafts.size > max_sentences { fail Refusal.too_many_sentences }
  sentences = List.filled_by(drafts.size, at => Sentence(at + 1, drafts[at]))
  for sentence in sentences { check_needs(sentence.needs, sentences) }
  Story { title, sentences, last_id: drafts.size }
}

fn check_needs(needs: [Int], sentences: [Sentence]) {
  claim succeeds == every need in needs { sentences.any(sentence => sentence.id == need) }

  for need in needs {
    if not sentences.any(sentence => sentence.id == need) { fail Refusal.unknown_need(need) }
  }
}
