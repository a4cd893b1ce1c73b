// The reasons for which a story refuses a request, and what the client is told for each.
import error

pub type Refusal = too_many_sentences | unknown_need(Int)

pub fn Refusal.to_error(self) -> error.Error {
  match self {
    :too_many_sentences =>
      error.conflict("the story can't have more sentences", code: "too_many_sentences")
    :unknown_need(id) =>
      error.conflict("there's no sentence {id} to depend on", code: "unknown_need")
  }
}
