// The reasons for which a story refuses a request, and what the client is told for each.
import error { conflict, not_found }

pub type Refusal =
  | no_such_sentence(Int)
  | no_such_edition
  | no_such_rewording
  | no_such_cut
  | no_such_run
  | too_many_sentences
  | too_many_editions
  | too_many_rewordings
  | too_many_runs
  | unknown_need(Int)
  | still_needed(by: Int)
  | required
  | stale_revision(current: Int)
  | wrong_source
  | source_not_quoted
  | stays_hidden
  | rewording_changed
  | too_long
  | edition_changed
  | empty_edition
  | corrections_due
  | nothing_due
  | wrong_correction

pub fn Refusal.to_error(self) -> error.Error {
  match self {
    :no_such_sentence(id) => not_found("the story has no sentence {id}")
    :no_such_edition => not_found("the story has no such edition")
    :no_such_rewording => not_found("the edition has no rewording of that sentence")
    :no_such_cut => not_found("the edition has no cut of that sentence")
    :no_such_run => not_found("the story has no such run")
    :too_many_sentences => conflict("the story has too many sentences", code: "too_many_sentences")
    :too_many_editions => conflict("the story has too many editions", code: "too_many_editions")
    :too_many_rewordings =>
      conflict("the story has too many rewordings", code: "too_many_rewordings")
    :too_many_runs => conflict("the story's runs would have too many lines", code: "too_many_runs")
    :unknown_need(id) => conflict("there's no sentence {id} to depend on", code: "unknown_need")
    :still_needed(by) => conflict("sentence {by} depends on this one", code: "still_needed")
    :required => conflict(
      "that sentence is required, or a required one depends on it, so no edition can leave it out",
      code: "required",
    )
    :stale_revision(now) => conflict("the sentence is at revision {now}", code: "stale_revision")
    :wrong_source => conflict("`replaces` isn't the master's text", code: "wrong_source")
    :source_not_quoted => conflict(
      "this edition has reworded that sentence. To correct it in every edition, send the master's text as `replaces`. To change only this edition, the desk can reword it again",
      code: "reworded",
    )
    :stays_hidden => conflict(
      "the master already has that text, and only the desk can drop this edition's rewording",
      code: "reworded",
    )
    :rewording_changed => conflict(
      "`previous` has to quote the desk's words that are there now, and be left out if there are none",
      code: "rewording_changed",
    )
    :too_long => conflict("the edition's required sentences are too long", code: "too_long")
    :edition_changed =>
      conflict("`title` or `text` isn't the edition's now", code: "edition_changed")
    :empty_edition => conflict("the edition has no sentences", code: "empty_edition")
    :corrections_due => conflict("corrections are due on the story's runs", code: "corrections_due")
    :nothing_due => conflict("that sentence isn't due in that edition's runs", code: "nothing_due")
    :wrong_correction => conflict("`corrected` isn't what's due", code: "wrong_source")
  }
}
