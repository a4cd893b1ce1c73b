// The reasons for which a story refuses a request, and what the client is told for each.
import error { conflict, not_found }

pub type Refusal =
  | no_such_sentence(Int)
  | too_many_sentences
  | unknown_need(Int)
  | still_needed(by: Int)
  | stale_revision(current: Int)

pub fn Refusal.to_error(self) -> error.Error {
  match self {
    :no_such_sentence(id) => not_found("the story has no sentence {id}")
    :too_many_sentences => conflict("the story has too many sentences", code: "too_many_sentences")
    :unknown_need(id) => conflict("there's no sentence {id} to depend on", code: "unknown_need")
    :still_needed(by) => conflict("sentence {by} depends on this one", code: "still_needed")
    :stale_revision(now) => conflict("the sentence is at revision {now}", code: "stale_revision")
  }
}
