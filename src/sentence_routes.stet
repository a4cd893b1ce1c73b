// The routes that change a story's shared sentences. Each change can be made in the master or in
// any edition, and either way it's the master that changes.
import format
import json { Json }
import server/http { Created, Reply, Request, Response }
import server/verbs { Verbs }
import ./replies { SentenceReply }
import ./roles { AnyMember }
import ./sentence { Draft, Edit }
import ./state { database }
import ./story { Story }

pub fn add_routes(edit router: http.Router<Text>) {
  router.write("POST /stories/:id/sentences", add)
  router.write("PATCH /stories/:id/sentences/:sentence", apply)
  router.write("PUT /stories/:id/sentences/:sentence/position", move)
  router.write("DELETE /stories/:id/sentences/:sentence", remove)

  router.write("POST /stories/:id/editions/:name/sentences", add_in_edition)
  router.write("PATCH /stories/:id/editions/:name/sentences/:sentence", apply_in_edition)
  router.write("PUT /stories/:id/editions/:name/sentences/:sentence/position", move_in_edition)
  router.write("DELETE /stories/:id/editions/:name/sentences/:sentence", remove_in_edition)
}

data NewSentence is Json { draft: format.Flat<Draft>, before: Int? = none }
data Position is Json { before: Int? = none }
data Seen is http.Query { revision: Int }

type Change = add(NewSentence) | apply(Int, Edit) | move(Int, Position) | remove(Int, Seen)

fn save(caller: AnyMember, request: Request, id: Str, edition: Str?, change: Change) -> Response {
  database.write(request, caller, (state, _) => state.change_story(id, story => {
    if edition is some(name) { _ = story.edition(name) }
    match change {
      :add(new) => {
        added = story.add(new.draft.value, new.before)
        Created(reply_for(story, added)).respond()
      }
      :apply(sentence, fields) => {
        story.apply(sentence, fields, made_in: edition)
        http.json_of(200, reply_for(story, sentence))
      }
      :move(sentence, to) => {
        story.move(sentence, to.before)
        http.empty(204)
      }
      :remove(sentence, seen) => {
        story.remove(sentence, seen.revision)
        http.empty(204)
      }
    }
  }))
}

fn reply_for(story: Story, sentence: Int) -> SentenceReply {
  SentenceReply(story.sentences[story.position(sentence)])
}

fn add(caller: AnyMember, request: Request, id: Str, new: NewSentence) -> Response {
  save(caller, request, id, none, :add(new))
}

fn apply(caller: AnyMember, request: Request, id: Str, sentence: Int, fields: Edit) -> Response {
  save(caller, request, id, none, :apply(sentence, fields))
}

fn move(caller: AnyMember, request: Request, id: Str, sentence: Int, to: Position) -> Response {
  save(caller, request, id, none, :move(sentence, to))
}

fn remove(caller: AnyMember, request: Request, id: Str, sentence: Int, seen: Seen) -> Response {
  save(caller, request, id, none, :remove(sentence, seen))
}

fn add_in_edition(
  caller: AnyMember,
  request: Request,
  id: Str,
  name: Str,
  new: NewSentence,
) -> Response {
  save(caller, request, id, name, :add(new))
}

fn apply_in_edition(
  caller: AnyMember,
  request: Request,
  id: Str,
  name: Str,
  sentence: Int,
  fields: Edit,
) -> Response {
  save(caller, request, id, name, :apply(sentence, fields))
}

fn move_in_edition(
  caller: AnyMember,
  request: Request,
  id: Str,
  name: Str,
  sentence: Int,
  to: Position,
) -> Response {
  save(caller, request, id, name, :move(sentence, to))
}

fn remove_in_edition(
  caller: AnyMember,
  request: Request,
  id: Str,
  name: Str,
  sentence: Int,
  seen: Seen,
) -> Response {
  save(caller, request, id, name, :remove(sentence, seen))
}
