// Tells the desk which stories have conflicts to settle.
import json { Json }
import server/http { Request }
import server/verbs { Verbs }
import ./conflicts { Notice }
import ./paging { PageQuery }
import ./roles { AnyMember }
import ./state { database }

pub fn add_routes(edit router: http.Router<Text>) { router.read("GET /conflicts", list) }

data StoryConflicts is Json { id: Text, title: Text, conflicts: List<Notice> }
data ConflictsReply { stories: List<StoryConflicts>, next: Text? }
ConflictsReply is Json { writes_null = true }

fn list(_: AnyMember, request: Request, query: PageQuery) -> ConflictsReply {
  database.read(request, state => {
    stories = state.stories.all_by(it => it.with_conflicts).reversed()
    page = stories.page(query.from, query.limit, (id, story) => {
      some(StoryConflicts { id, title: story.title, conflicts: conflicts.in_story(story) })
    })

    ConflictsReply { stories: page.items, next: page.next }
  })
}
