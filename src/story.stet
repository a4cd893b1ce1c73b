// A story, and what's true of every one. Each kind of change to it has a part of its own.
part story/sentences, story/editions, story/rewordings, story/cuts, story/needs
part story/specs, story/lemmas

import server/store
import ./prose { NonBlankTitle, NonBlankWording, Title, Wording }
import ./refusal { Refusal }
import ./sentence {
  Conflict, DeskWords, Draft, Edit, Orphan, Sentence, check_previous, conflicts_follow_text,
  is_cut_set, is_drafted, is_edited, is_right_orphan, is_settled, knows_desk_words, same_other_cuts,
}
import ./trim { Piece }

const max_sentences = 1_000
const max_editions = 20

// Conflicts and orphans count too, so that this never has to stop a correction or a removal.
const max_rewordings = 1_000

pub type EditionName = Text
  where 1 <= it.size <= 40 and it.bytes.all(byte => byte is 'a'..='z' | '0'..='9' | '-')

pub type WordLimit = Int where it >= 1

// An edition with no limit is a full one.
pub data Edition { word_limit: WordLimit? }

pub type Story {
  pub readonly title: Title,
  pub readonly sentences: List<Sentence>,  // The master text, in reading order.
  pub readonly editions: Map<Text, Edition> = Map(),
  pub readonly last_id: Int,  // An id isn't used again once its sentence is removed.
  pub readonly orphans: Map<(Text, Int), Orphan> = Map(),  // By edition and removed sentence.
}
  // Every sentence that another depends on is in the story.
  // allow(slow-guard): a story has at most 1,000 sentences.
  claim every sentence in @sentences {
    every need in sentence.needs { @sentences.any(other => other.id == need) }
  }

  // An id names one sentence.
  // allow(slow-guard): as above.
  claim every at, sentence in @sentences {
    sentence.id <= @last_id and every earlier in 0..at { @sentences[earlier].id != sentence.id }
  }

  // Each rewording and conflict belongs to an edition, so there's somewhere to see and settle it.
  // allow(slow-guard): as above.
  claim every sentence in @sentences {
    (every name, _ in sentence.rewordings { @editions.has(name) })
      and every name, _ in sentence.conflicts { @editions.has(name) }
  }

  // So does each cut, so an edition that's made again starts with none.
  // allow(slow-guard): as above.
  claim every sentence in @sentences {
    every name in sentence.cut_from { @editions.has(name) }
  }

  // So does each orphan, and its sentence is gone for good.
  // allow(slow-guard): as above, and a story has at most 1,000 conflicts.
  claim every (name, id), _ in @orphans {
    @editions.has(name) and id <= @last_id and not @sentences.any(sentence => sentence.id == id)
  }

  claim every method { is_fair_change(old self, self) }
  claim every method { orphans_follow_removals(old self, self) }

pub Story is store.Row

// The sentences get the ids 1, 2, 3 and so on, which is how the drafts name each other.
pub fn Story.new(title: NonBlankTitle, drafts: [Draft]) -> Story {
  claim succeeds
    == (drafts.size <= 1_000 and every draft in drafts {
      every need in draft.needs { 1 <= need <= drafts.size }
    })

  claim if succeeds {
    result.title == title and result.editions.is_empty() and result.sentences.size == drafts.size
  }

  claim if succeeds {
    every at, sentence in result.sentences {
      sentence.id == at + 1 and is_drafted(sentence, drafts[at])
    }
  }

  if drafts.size > max_sentences { fail Refusal.too_many_sentences }
  sentences = List.filled_by(drafts.size, at => Sentence(at + 1, drafts[at]))
  prove every id in 1..=drafts.size { sentences.any(sentence => sentence.id == id) }

  for draft in drafts { check_needs(draft.needs, sentences) }
  Story { title, sentences, last_id: drafts.size }
}

pub fn Story.retitle(edit self, title: NonBlankTitle) {
  claim @title == title
  claim identical(@sentences, old @sentences) and identical(@editions, old @editions)
  claim identical(@orphans, old @orphans)

  @title = title
}

pub fn Story.find(self, id: Int) -> Size? { @sentences.find_where(sentence => sentence.id == id) }

// This is quicker if the sentence is at or next to `at`, as all but one are after any one change.
pub fn Story.find_near(self, id: Int, at: Size) -> Size? {
  claim result == @find(id)

  for near in at - 1..=at + 1 {
    if @sentences.get(near)?.id == id { return near }
  }

  @find(id)
}

pub fn Story.position(self, id: Int) -> Size { @find(id) else fail Refusal.no_such_sentence(id) }

// The master's text for a sentence, or none if it has been removed.
pub fn Story.text_of(self, id: Int) -> Wording? { @sentences[try @find(id)].text }
