// Tells the desk which rewordings have been set aside by a correction.
import json { Json }
import server/http { Request }
import server/verbs { Verbs }
import ./paging { PageQuery }
import ./roles { AnyMember }
import ./sentence { Conflict, Sentence }
import ./state { database }
import ./story { Story }

pub fn add_routes(edit router: http.Router<Text>) { router.read("GET /conflicts", list) }

// `rewording` was written for `source`, which now reads `corrected`. A new rewording has to be sent
// with this `revision`.
pub data Notice is Json {
  edition: Text,
  sentence: Int,
  revision: Int,
  rewording: Text,
  source: Text,
  corrected: Text,
}

fn Notice.new(edition: Str, sentence: Sentence, conflict: Conflict) -> Notice {
  Notice {
    edition,
    sentence: sentence.id,
    revision: sentence.revision,
    rewording: conflict.rewording,
    source: conflict.source,
    corrected: sentence.text,
  }
}

// This includes the sentences that the edition has no room for at present.
pub fn in_edition(story: Story, name: Str) -> List<Notice> {
  // Every conflict is reported, with the desk's words and the sentence as it is now.
  claim every sentence in story.sentences {
    if sentence.conflicts.get(name) is some(conflict) {
      any notice in result {
        notice.sentence == sentence.id
          and notice.rewording == conflict.rewording
          and notice.source == conflict.source
          and notice.corrected == sentence.text
      }
    }
  }

  story.sentences.filter_map(sentence => Notice(name, sentence, try sentence.conflicts.get(name)))
}

data StoryConflicts is Json { id: Text, title: Text, conflicts: List<Notice> }
data ConflictsReply { stories: List<StoryConflicts>, next: Text? }
ConflictsReply is Json { writes_null = true }

fn list(_: AnyMember, request: Request, query: PageQuery) -> ConflictsReply {
  database.read(request, state => {
    stories = state.stories.all_by(it => it.with_conflicts).reversed()
    page = stories.page(query.from, query.limit, (id, story) => {
      conflicts = story.editions.keys().flat_map(name => in_edition(story, name))
      some(StoryConflicts { id, title: story.title, conflicts })
    })

    ConflictsReply { stories: page.items, next: page.next }
  })
}
