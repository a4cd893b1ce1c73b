// The routes for a story's editions.
import error
import format
import json { Json }
import server/http { Request, Response }
import server/verbs { Verbs }
import ./conflicts { Notice }
import ./edition { Rewording, View }
import ./prose { NonBlankWording }
import ./roles { AnyMember, Desk }
import ./state { database }
import ./story { Edition, EditionName, WordLimit }
import ./story_writes { save_change }

// No write replies with an edition's text. A reply is sent again to a request that repeats its
// idempotency key, and could then show a rewording whose source has since been corrected.
pub fn add_routes(edit router: http.Router<Text>) {
  router.read("GET /stories/:id/editions/:name", show)
  router.write("PUT /stories/:id/editions/:name", set)
  router.write("DELETE /stories/:id/editions/:name", delete)
  router.write("PUT /stories/:id/editions/:name/rewordings/:sentence", reword)
  router.write("DELETE /stories/:id/editions/:name/rewordings/:sentence", drop_rewording)
  router.write("PUT /stories/:id/editions/:name/cuts/:sentence", cut)
  router.write("DELETE /stories/:id/editions/:name/cuts/:sentence", lift_cut)
}

data EditionReply {
  name: Text,
  title: Text,
  word_limit: Int?,
  view: format.Flat<View>,
  rewordings: List<Rewording>,
  conflicts: List<Notice>,
  cuts: List<Int>,
}

EditionReply is Json { writes_null = true }

fn show(_: AnyMember, request: Request, id: Str, name: Str) -> EditionReply {
  database.read(request, state => state.read_story(id, story => EditionReply {
    name,
    title: story.title,
    word_limit: story.edition(name).word_limit,
    view: format.Flat { value: edition.view(story, name) },
    rewordings: edition.rewordings(story, name),
    conflicts: conflicts.in_edition(story, name),
    cuts: story.cuts(name),
  }))
}

// The limit has to be sent, if only as null, so that a slip can't lift it.
data Settings is Json { word_limit: WordLimit?? }

fn set(desk: Desk, request: Request, id: Str, name: Str, settings: Settings) -> Response {
  valid_name = EditionName.of(name)
    else fail error.bad_request("an edition's name has 1 to 40 of a-z, 0-9 and -", code: "bad_name")
  word_limit = error.check_field("word_limit", settings.word_limit, "is needed, and may be null")
  wanted = Edition { word_limit }
  save_change(desk.caller, request, id, story => story.set_edition(valid_name, wanted))
}

fn delete(desk: Desk, request: Request, id: Str, name: Str) -> Response {
  save_change(desk.caller, request, id, story => story.remove_edition(name))
}

data NewRewording is Json { revision: Int, text: NonBlankWording, previous: Text? = none }

fn reword(
  desk: Desk,
  request: Request,
  id: Str,
  name: Str,
  sentence: Int,
  new: NewRewording,
) -> Response {
  save_change(
    desk.caller,
    request,
    id,
    story => story.reword(name, sentence, new.revision, new.text, new.previous),
  )
}

// An empty `?previous=` is a wrong quotation, and not a missing one.
data Quotation { previous: Text? = none }
Quotation is http.Query { null_is_none = false }

fn drop_rewording(
  desk: Desk,
  request: Request,
  id: Str,
  name: Str,
  sentence: Int,
  seen: Quotation,
) -> Response {
  save_change(
    desk.caller,
    request,
    id,
    story => story.drop_desk_words(name, sentence, seen.previous),
  )
}

fn cut(desk: Desk, request: Request, id: Str, name: Str, sentence: Int) -> Response {
  save_change(desk.caller, request, id, story => story.cut(name, sentence))
}

fn lift_cut(desk: Desk, request: Request, id: Str, name: Str, sentence: Int) -> Response {
  save_change(desk.caller, request, id, story => story.lift_cut(name, sentence))
}
