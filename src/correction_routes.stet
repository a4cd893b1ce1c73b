// Tells the desk which corrections it owes its readers.
import json { Json }
import server/http { Request }
import server/verbs { Verbs }
import ./archive { Due }
import ./paging { PageQuery }
import ./roles { AnyMember }
import ./state { database }

pub fn add_routes(edit router: http.Router<Text>) { router.read("GET /corrections", list) }

data StoryCorrections is Json { id: Text, title: Text, corrections: List<Due> }
data CorrectionsReply { stories: List<StoryCorrections>, next: Text? }
CorrectionsReply is Json { writes_null = true }

fn list(_: AnyMember, request: Request, query: PageQuery) -> CorrectionsReply {
  database.read(request, state => {
    page = state.owing.all().reversed().page(query.from, query.limit, (id, _) => {
      some(state.read_story(id, story => StoryCorrections {
        id,
        title: story.title,
        corrections: state.archive.due_in(id, story),
      }))
    })

    CorrectionsReply { stories: page.items, next: page.next }
  })
}
