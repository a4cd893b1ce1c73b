// The routes that record what ran, and read it back.
import json { Json }
import server/http { Created, Reply, Request, Response }
import server/verbs { Verbs }
import ./archive { Archive, Due }
import ./edition { Line }
import ./refusal { Refusal }
import ./roles { AnyMember, Desk }
import ./run { Approval, Run, Signature }
import ./state { database }

pub fn add_routes(edit router: http.Router<Text>) {
  router.read("GET /stories/:id/runs", list)
  router.read("GET /stories/:id/runs/:number", show)

  // There's room for the longest edition, even if each of its bytes is sent as a six-byte escape.
  router.with(
    http.Options { max_body: 12 << 20, cpu: 2s },
    group => group.write("POST /stories/:id/editions/:name/runs", record),
  )
}

data Recorded is Json { number: Int }

fn record(desk: Desk, request: Request, id: Str, name: Str, approval: Approval) -> Response {
  database.write(request, desk.caller, (state, tx) => {
    run = state.read_story(id, story => Run(story, name, approval, Signature.of_caller(tx)))
    number = state.archive.add_run(id, run) catch refusal { fail refusal.to_error() }
    Created(Recorded { number }).respond()
  })
}

data RunHeading is Json {
  number: Int,
  edition: Text,
  by: Text,
  at: Moment,
  words: Int,
  due_count: Int,
}

data RunsReply is Json { runs: List<RunHeading> }

fn list(_: AnyMember, request: Request, id: Str) -> RunsReply {
  database.read(request, state => state.read_story(id, story => RunsReply {
    runs: state.archive.runs.all().under(id).map(row => row.read(run => RunHeading {
      number: row.key().1,
      edition: run.edition,
      by: run.signature.by,
      at: run.signature.at,
      words: run.words,
      due_count: state.archive.due_on(id, story, row.key().1, run).size,
    })),
  }))
}

data NoteReply { sentence: Int, corrected: Text?, note: Text, by: Text, at: Moment }
NoteReply is Json { writes_null = true }

fn notes_on(archive: Archive, id: Str, number: Int) -> List<NoteReply> {
  archive.notes.all().under(id).filter_map(row => row.read(note => {
    if not note.runs.has(number) { return none }
    Signature { by, at } = note.signature
    some(NoteReply { sentence: note.sentence, corrected: note.corrected, note: note.text, by, at })
  }))
}

data RunReply is Json {
  number: Int,
  edition: Text,
  by: Text,
  at: Moment,
  title: Text,
  words: Int,
  text: Text,
  sentences: List<Line>,
  due: List<Due>,
  notes: List<NoteReply>,
}

fn show(_: AnyMember, request: Request, id: Str, number: Int) -> RunReply {
  database.read(request, state => state.read_story(id, story => {
    run = state.archive.runs.get((id, number)) else fail Refusal.no_such_run
    RunReply {
      number,
      edition: run.edition,
      by: run.signature.by,
      at: run.signature.at,
      title: run.title,
      words: run.words,
      text: run.text,
      sentences: run.lines,
      due: state.archive.due_on(id, story, number, run),
      notes: notes_on(state.archive, id, number),
    }
  }))
}
