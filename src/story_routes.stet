// The routes for whole stories.
import json { Json }
import server/http { Created, Reply, Request, Response }
import server/verbs { Verbs }
import ./prose { Title }
import ./roles { AnyMember }
import ./state { database }
import ./story { Story }

pub fn add_routes(edit router: http.Router<Text>) { router.write("POST /stories", create) }

data StoryReply is Json { id: Text, title: Text }

data NewStory is Json { title: Title }

fn create(caller: AnyMember, request: Request, new: NewStory) -> Response {
  database.write(request, caller, (state, tx) => {
    id = tx.new_id()
    state.stories.insert(id, Story { title: new.title })
    Created(StoryReply { id, title: new.title }).respond()
  })
}
