// The routes for whole stories.
import error
import json { Json }
import server/http { Created, Reply, Request, Response }
import server/verbs { Verbs }
import ./paging { PageQuery }
import ./prose { NonBlankTitle }
import ./replies { StoryReply }
import ./roles { AnyMember, Desk }
import ./sentence { Draft }
import ./state { database }
import ./story { Story }
import ./story_writes { save_change }

pub fn add_routes(edit router: http.Router<Text>) {
  router.read("GET /stories", list)
  router.read("GET /stories/:id", show)
  router.write("PATCH /stories/:id", retitle)
  router.write("DELETE /stories/:id", delete)

  // There's room for the most sentences that a story can have, each at its longest. A body of that
  // size that's full of tiny sentences takes about the default CPU limit just to read and refuse.
  router.with(
    http.Options { max_body: 8 << 20, cpu: 2s },
    group => group.write("POST /stories", create),
  )
}

data StoryHeading is Json { id: Text, title: Text }
data StoriesReply { stories: List<StoryHeading>, next: Text? }
StoriesReply is Json { writes_null = true }

fn list(_: AnyMember, request: Request, query: PageQuery) -> StoriesReply {
  database.read(request, state => {
    page = state.stories.all().reversed().page(query.from, query.limit, (id, story) => {
      some(StoryHeading { id, title: story.title })
    })

    StoriesReply { stories: page.items, next: page.next }
  })
}

fn show(_: AnyMember, request: Request, id: Str) -> StoryReply {
  database.read(request, state => state.read_story(id, story => StoryReply(id, story)))
}

data NewStory is Json { title: NonBlankTitle, sentences: List<Draft> = [] }

fn create(caller: AnyMember, request: Request, new: NewStory) -> Response {
  story = Story(new.title, new.sentences) catch refusal { fail refusal.to_error() }
  database.write(request, caller, (state, tx) => {
    id = tx.new_id()
    state.stories.insert(id, story)
    Created(StoryReply(id, story)).respond()
  })
}

data Retitling is Json { title: NonBlankTitle }

fn retitle(caller: AnyMember, request: Request, id: Str, new: Retitling) -> Response {
  save_change(caller, request, id, story => story.retitle(new.title))
}

fn delete(desk: Desk, request: Request, id: Str) -> Response {
  database.write(request, desk.caller, (state, _) => {
    story = error.found(state.stories.get(id))
    state.archive.remove_story(id, story) catch refusal { fail refusal.to_error() }
    state.stories.remove(id)
    http.empty(204)
  })
}
