// The record of what an edition said when it went out.
import json { Json }
import server/saved_state { Tx }
import server/store
import ./edition { Line }
import ./refusal { Refusal }
import ./story { Story }

// Who made a record, and when. It has their name, since it may outlast their account.
pub data Signature { by: Text, at: Moment }

pub fn Signature.of_caller(tx: Tx) -> Signature {
  member = tx.members.get(tx.user_id) else panic("the store refuses a caller who has been removed")
  Signature { by: member.name, at: tx.now }
}

// Nothing changes a run once it's made.
pub type Run {
  pub readonly edition: Text,
  pub readonly signature: Signature,
  pub readonly title: Text,
  pub readonly words: Int,
  pub readonly text: Text,
  pub readonly lines: List<Line>,
}

pub Run is store.Row

// What the desk read before it sent the edition out.
pub data Approval is Json { title: Text, text: Text }

pub fn Run.new(story: Story, name: Str, approved: Approval, signature: Signature) -> Run {
  // It's accepted just if the edition fits, has a sentence, and reads as the desk approved it.
  claim succeeds
    == (story.editions.has(name)
      and edition.view(story, name) is :fits(now)
      and story.title == approved.title
      and now.text == approved.text
      and not now.sentences.is_empty())

  claim if succeeds {
    edition.view(story, name) is :fits(now)
      and result.lines == now.sentences
      and result.words == now.words
      and result.title == story.title
      and result.edition == name
      and result.signature == signature
  }

  // It has the approved title and words and no others, and no line is already behind the master.
  claim if succeeds {
    result.title == approved.title
      and result.text == approved.text
      and result.lines.map(line => line.text).join(" ") == approved.text
  }

  claim if succeeds {
    every line in result.lines {
      any sentence in story.sentences {
        sentence.id == line.id and sentence.text == (line.source else line.text)
      }
    }
  }

  :fits(shown) = edition.view(story, name) else fail Refusal.too_long
  if approved.title != story.title or approved.text != shown.text { fail Refusal.edition_changed }
  if shown.sentences.is_empty() { fail Refusal.empty_edition }
  Run {
    edition: name,
    signature,
    title: story.title,
    words: shown.words,
    text: shown.text,
    lines: shown.sentences,
  }
}
