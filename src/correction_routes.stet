// Tells the desk which corrections it owes its readers, and takes its notes on what it did.
import error
import json { Json }
import server/http { Request, Response }
import server/verbs { Verbs }
import ./archive { Answer, Due }
import ./paging { PageQuery }
import ./prose { NonBlankNoteText }
import ./roles { AnyMember, Desk }
import ./run { Signature }
import ./state { database }

pub fn add_routes(edit router: http.Router<Text>) {
  router.read("GET /corrections", list)
  router.write("POST /stories/:id/corrections", add_note)
}

data StoryCorrections is Json { id: Text, title: Text, corrections: List<Due> }
data CorrectionsReply { stories: List<StoryCorrections>, next: Text? }
CorrectionsReply is Json { writes_null = true }

fn list(_: AnyMember, request: Request, query: PageQuery) -> CorrectionsReply {
  database.read(request, state => {
    page = state.owing.all().reversed().page(query.from, query.limit, (id, _) => {
      some(state.read_story(id, story => StoryCorrections {
        id,
        title: story.title,
        corrections: state.archive.due_in(id, story),
      }))
    })

    CorrectionsReply { stories: page.items, next: page.next }
  })
}

// `corrected` has to be sent, if only as null, so that a slip can't pass for noting a removal.
data NewNote is Json { edition: Text, sentence: Int, corrected: Text??, note: NonBlankNoteText }

fn add_note(desk: Desk, request: Request, id: Str, new: NewNote) -> Response {
  corrected = error.check_field("corrected", new.corrected, "is needed, and may be null")
  answer = Answer { edition: new.edition, sentence: new.sentence, corrected, note: new.note }
  database.write(request, desk.caller, (state, tx) => {
    story = error.found(state.stories.get(id))
    state.archive.add_note(id, story, answer, Signature.of_caller(tx)) catch refusal {
      fail refusal.to_error()
    }

    http.empty(204)
  })
}
