// The routes that change a story's shared sentences.
import format
import json { Json }
import server/http { Created, Reply, Request, Response }
import server/verbs { Verbs }
import ./replies { SentenceReply }
import ./roles { AnyMember }
import ./sentence { Draft, Edit }
import ./state { database }
import ./story { Story }

pub fn add_routes(edit router: http.Router<Text>) {
  router.write("POST /stories/:id/sentences", add)
  router.write("PATCH /stories/:id/sentences/:sentence", apply)
  router.write("PUT /stories/:id/sentences/:sentence/position", move)
  router.write("DELETE /stories/:id/sentences/:sentence", remove)
}

fn reply_for(story: Story, sentence: Int) -> SentenceReply {
  SentenceReply(story.sentences[story.position(sentence)])
}

data NewSentence is Json { draft: format.Flat<Draft>, before: Int? = none }

fn add(caller: AnyMember, request: Request, id: Str, new: NewSentence) -> Response {
  database.write(request, caller, (state, _) => state.change_story(id, story => {
    added = story.add(new.draft.value, new.before)
    Created(reply_for(story, added)).respond()
  }))
}

fn apply(caller: AnyMember, request: Request, id: Str, sentence: Int, change: Edit) -> Response {
  database.write(request, caller, (state, _) => state.change_story(id, story => {
    story.apply(sentence, change)
    http.json_of(200, reply_for(story, sentence))
  }))
}

data Position is Json { before: Int? = none }

fn move(caller: AnyMember, request: Request, id: Str, sentence: Int, to: Position) -> Response {
  database.write(request, caller, (state, _) => {
    state.change_story(id, story => story.move(sentence, to.before))
    http.empty(204)
  })
}

data Seen is http.Query { revision: Int }

fn remove(caller: AnyMember, request: Request, id: Str, sentence: Int, seen: Seen) -> Response {
  database.write(request, caller, (state, _) => {
    state.change_story(id, story => story.remove(sentence, seen.revision))
    http.empty(204)
  })
}
