// The record of what an edition said when it went out.
import server/saved_state { Tx }
import server/store
import ./edition { Line }
import ./refusal { Refusal }
import ./story { Story }

// Who made a record, and when. It has their name, since it may outlast their account.
pub data Signature { by: Text, at: Moment }

pub fn Signature.of_caller(tx: Tx) -> Signature {
  member = tx.members.get(tx.user_id) else panic("the store refuses a caller who has been removed")
  Signature { by: member.name, at: tx.now }
}

// Nothing changes a run once it's made.
pub type Run {
  pub readonly edition: Text,
  pub readonly signature: Signature,
  pub readonly title: Text,
  pub readonly words: Int,
  pub readonly text: Text,
  pub readonly lines: List<Line>,
}

pub Run is store.Row

pub fn Run.new(story: Story, name: Str, approved: Str, signature: Signature) -> Run {
  :fits(shown) = edition.view(story, name) else fail Refusal.too_long
  if approved != shown.text { fail Refusal.edition_changed }
  if shown.sentences.is_empty() { fail Refusal.empty_edition }
  Run {
    edition: name,
    signature,
    title: story.title,
    words: shown.words,
    text: shown.text,
    lines: shown.sentences,
  }
}
