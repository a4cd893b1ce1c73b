// The corrections that the desk owes on what has run.
import json
import tasks
import time
import server/scenarios { TestClient, anonymous, kill, start, wait }
import ./newsroom {
  correction, hire, record_run, refusal_of, rewording, send_note, with_corrected, with_server,
}
import ./samples/dock_fire
import ./samples/warehouse

with scenarios

const monday = "Quay Road stays shut until Monday."
const friday = "Quay Road stays shut until Friday."
const saturday = "Quay Road stays shut until Saturday."
const four_died = "A fire at a dockside warehouse killed four people."

fn correct(desk: TestClient, path: Str, sentence: Int, revision: Int, text: Str) {
  expect desk.patch("{path}/sentences/{sentence}", correction(revision, text)).status() == 200
}

fn due(run: Int, edition: Str, sentence: Int, ran: Str, corrected: Str?) -> Text {
  fields = json.object().put("run", run).put("edition", edition).put("sentence", sentence)
  with_corrected(fields.put("ran", ran).finish(), corrected)
}

// `by_run` is what's due on each run of the newsroom's only story.
fn expect_due(member: TestClient, path: Str, by_run: [List<Text>]) {
  headings = member.get("{path}/runs")
  expect headings.int_at("runs.size") == by_run.size
  for at, owed in by_run {
    expect headings.int_at("runs.{at}.due_count") == owed.size
    expect member.get("{path}/runs/{at + 1}").json_at("due") == "[{owed.join(",")}]"
  }

  (listed, in_all) = (member.get("/corrections"), by_run.flat_map(owed => owed))
  expect listed.int_at("stories.size") == min(in_all.size, 1) and listed.json_at("next") == "null"
  if not in_all.is_empty() {
    expect path == "/stories/{listed.text_at("stories.0.id")}"
    expect listed.json_at("stories.0.corrections") == "[{in_all.join(",")}]"
  }
}

test "a correction is due on the runs that had the sentence, and a later run doesn't clear it" {
  with_server(() => {
    (ann, dee) = (hire("ann", "reporter"), hire("dee", "desk"))
    (path, _, web) = warehouse.file_with_runs(dee)
    expect_due(ann, path, [[], []])
    correct(dee, path, 3, 1, "Police suspect arson.")
    owed = due(2, "web", 3, "Police are investigating.", "Police suspect arson.")
    expect_due(ann, path, [[], [owed]])

    expect refusal_of(record_run(dee, web, warehouse.web_text, warehouse.title))
      == "edition_changed"
    text = "{warehouse.lead} {monday} Police suspect arson."
    expect record_run(dee, web, text, warehouse.title).body == `{"number":3}`
    expect_due(ann, path, [[], [owed], []])
  })
}

test "a correction outlasts its conflict and its edition, and keeps the story from being deleted" {
  with_server(() => {
    dee = hire("dee", "desk")
    (path, brief, _) = warehouse.file_with_runs(dee)
    correct(dee, path, 1, 1, four_died)
    on_brief = due(1, "brief", 1, "Fire kills three.", four_died)
    on_web = due(2, "web", 1, warehouse.lead, four_died)
    expect_due(dee, path, [[on_brief], [on_web]])

    for place in ["{brief}/rewordings/1", brief] {
      expect dee.delete(place).status() == 204
      expect_due(dee, path, [[on_brief], [on_web]])
    }

    expect dee.get("{path}/runs/1").text_at("text") == warehouse.brief_text
    expect refusal_of(dee.delete(path)) == "corrections_due"
    expect send_note(dee, path, "brief", 1, four_died).status() == 204
    expect refusal_of(dee.delete(path)) == "corrections_due"
    expect send_note(dee, path, "web", 1, four_died).status() == 204
    expect dee.delete(path).status() == 204 and dee.get("{path}/runs/1").status() == 404
  })
}

test "a line isn't due while the master has its text or its source" {
  with_server(() => {
    dee = hire("dee", "desk")
    (path, _, _) = warehouse.file_with_runs(dee)
    correct(dee, path, 1, 1, "Fire kills three.")
    expect_due(dee, path, [[], [due(2, "web", 1, warehouse.lead, "Fire kills three.")]])
    correct(dee, path, 1, 2, warehouse.lead)
    expect_due(dee, path, [[], []])
    expect dee.delete(path).status() == 204
  })
}

test "a reporter's changes in an edition are due too, in the order that each run had" {
  with_server(() => {
    ann = hire("ann", "reporter")
    (path, brief, web) = warehouse.file_with_runs(hire("dee", "desk"))
    expect ann.put("{path}/sentences/3/position", `{"before":1}`).status() == 204
    correct(ann, brief, 3, 1, "Police suspect arson.")
    expect ann.delete("{web}/sentences/2?revision=1").status() == 204
    expect ann.post("{path}/sentences", json.object().put("text", monday).finish()).status() == 201
    arson = due(2, "web", 3, "Police are investigating.", "Police suspect arson.")
    expect_due(ann, path, [
      [due(1, "brief", 2, monday, none)],
      [due(2, "web", 2, monday, none), arson],
    ])
  })
}

test "a run that races a correction is refused, or has that correction due" {
  with_server(() => {
    (ann, dee) = (hire("ann", "reporter"), hire("dee", "desk"))
    (path, _, web) = warehouse.file_with_runs(dee)
    (recorded, _) = simulate(
      only: [],
      () => tasks.all(
        () => record_run(dee, web, warehouse.web_text, warehouse.title),
        () => correct(ann, path, 2, 1, friday),
      ),
    )

    owed =
      [(1, "brief"), (2, "web"), (3, "web")].map(((run, name)) => due(run, name, 2, monday, friday))
    if recorded.status() == 201 {
      expect_due(dee, path, [[owed[0]], [owed[1]], [owed[2]]])
    } else {
      expect refusal_of(recorded) == "edition_changed"
      expect_due(dee, path, [[owed[0]], [owed[1]]])
    }
  })
}

test "the stories that have corrections due are listed newest first, a page at a time" {
  with_server(() => {
    dee = hire("dee", "desk")
    paths = List.filled_by(5, _ => warehouse.file_with_runs(dee).0)
    for at in [3, 1] { correct(dee, paths[at], 2, 1, friday) }
    expect dee.patch(paths[1], `{"title":"Blaze"}`).status() == 204

    first = dee.get("/corrections?limit=1")
    second = dee.get("/corrections?limit=1&from={first.text_at("next")}")
    expect first.int_at("stories.size") == 1 and paths[3].ends_with(first.text_at("stories.0.id"))
    expect paths[1].ends_with(second.text_at("stories.0.id")) and second.json_at("next") == "null"
    expect second.text_at("stories.0.title") == "Blaze"
    expect dee.get("/corrections?limit=0").status() == 400
  })
}

// The `corrected` of each of a run's notes.
fn noted(member: TestClient, path: Str, number: Int) -> List<Text> {
  run = member.get("{path}/runs/{number}")
  List.filled_by(run.int_at("notes.size"), at => run.text_at("notes.{at}.corrected"))
}

test "one note answers its edition's runs, until the master changes again" {
  with_server(() => {
    dee = hire("dee", "desk")
    (path, _, web) = warehouse.file_with_runs(dee)
    expect record_run(dee, web, warehouse.web_text, warehouse.title).int_at("number") == 3
    correct(dee, path, 2, 1, friday)
    correct(dee, path, 2, 2, saturday)
    expect refusal_of(send_note(dee, path, "web", 2, friday)) == "wrong_source"
    expect send_note(dee, path, "web", 2, saturday).status() == 204
    expect refusal_of(send_note(dee, path, "web", 2, saturday)) == "nothing_due"
    for number in [2, 3] { expect noted(dee, path, number) == [saturday] }
    expect_due(dee, path, [[due(1, "brief", 2, monday, saturday)], [], []])

    correct(dee, path, 2, 3, monday)
    expect_due(dee, path, [
      [],
      [due(2, "web", 2, monday, monday)],
      [due(3, "web", 2, monday, monday)],
    ])
    expect send_note(dee, path, "web", 2, monday).status() == 204
    for number in [2, 3] { expect noted(dee, path, number) == [saturday, monday] }
    expect noted(dee, path, 1).is_empty()
    expect_due(dee, path, [[], [], []])
  })
}

test "a note leaves out a run that had it right, and answers an earlier edition of its name" {
  with_server(() => {
    dee = hire("dee", "desk")
    (path, _, web) = warehouse.file_with_runs(dee)
    correct(dee, path, 2, 1, friday)
    expect dee.delete(web).status() == 204 and dee.put(web, `{"word_limit":99}`).status() == 204
    text = warehouse.web_text.replace(monday, friday)
    expect record_run(dee, web, text, warehouse.title).status() == 201
    expect send_note(dee, path, "web", 2, friday).status() == 204
    expect noted(dee, path, 2) == [friday] and noted(dee, path, 3).is_empty()
  })
}

test "a removal is noted with null, and the note outlasts a restart" {
  with_server(() => {
    dee = hire("dee", "desk")
    (path, _, _) = warehouse.file_with_runs(dee)
    correct(dee, path, 2, 1, friday)
    expect dee.delete("{path}/sentences/2?revision=2").status() == 204
    expect_due(dee, path, [[due(1, "brief", 2, monday, none)], [due(2, "web", 2, monday, none)]])

    expect refusal_of(send_note(dee, path, "brief", 2, friday)) == "wrong_source"
    unquoted = `{"edition":"brief","sentence":2,"note":"Page 2"}`
    expect dee.post("{path}/corrections", unquoted).status() == 400
    wait(1m)
    began = Clock.now()
    expect send_note(dee, path, "brief", 2, none).status() == 204
    kill()
    start([])

    run = dee.get("{path}/runs/1")
    at = run.text_at("notes.0.at")
    expect time.parse(at) is some(moment) and began - 1ms <= moment <= Clock.now()
    expect run.json_at("notes")
      == `[{"sentence":2,"corrected":null,"note":"Page 2","by":"dee","at":"` + at + `"}]`
    expect_due(dee, path, [[], [due(2, "web", 2, monday, none)]])
  })
}

test "a note that's refused changes nothing, and one that's accepted changes only its runs" {
  with_server(() => {
    (ann, dee) = (hire("ann", "reporter"), hire("dee", "desk"))
    (path, brief, _) = warehouse.file_with_runs(dee)
    correct(dee, path, 1, 1, four_died)
    places = [path, brief, "/conflicts", "{path}/runs/2", "{path}/runs/1"]
    before = places.map(place => dee.get(place).body)

    expect send_note(ann, path, "brief", 1, four_died).status() == 403
    expect send_note(dee, "/stories/none", "brief", 1, four_died).status() == 404
    for (name, sentence) in [("print", 1), ("", 1), ("brief", 2), ("brief", 9)] {
      expect refusal_of(send_note(dee, path, name, sentence, "Wrong too.")) == "nothing_due"
    }

    for quoted in [none, some(""), some(warehouse.lead)] {
      expect refusal_of(send_note(dee, path, "brief", 1, quoted)) == "wrong_source"
    }

    for note in ["", " ", "Two\nlines", "a".repeat(501)] {
      fields = json.object().put("edition", "brief").put("sentence", 1).put("note", note)
      expect dee.post("{path}/corrections", with_corrected(fields.finish(), four_died)).status()
        == 400
    }

    expect places.map(place => dee.get(place).body) == before
    expect send_note(dee, path, "brief", 1, four_died).status() == 204
    expect places[..4].map(place => dee.get(place).body) == before[..4]
  })
}

test "someone who isn't signed in can't read or record any of it" {
  with_server(() => {
    (path, brief, _) = warehouse.file_with_runs(hire("dee", "desk"))
    for place in ["{path}/runs", "{path}/runs/1", "/corrections"] {
      expect anonymous().get(place).status() == 401
    }

    expect record_run(anonymous(), brief, warehouse.brief_text, warehouse.title).status() == 401
    expect send_note(anonymous(), path, "brief", 1, warehouse.lead).status() == 401
  })
}

test "notes that race a further correction never hide it, and aren't kept twice" {
  with_server(() => {
    (ann, dee) = (hire("ann", "reporter"), hire("dee", "desk"))
    (path, _, _) = warehouse.file_with_runs(dee)
    correct(ann, path, 2, 1, friday)
    (statuses, _) = simulate(
      only: [],
      () => tasks.all(
        () => tasks.map_index(2, _ => send_note(dee, path, "web", 2, friday).status()),
        () => correct(ann, path, 2, 2, saturday),
      ),
    )

    expect (statuses.sorted(), noted(dee, path, 2).size) is ([204, 409], 1) | ([409, 409], 0)
    expect_due(dee, path, [
      [due(1, "brief", 2, monday, saturday)],
      [due(2, "web", 2, monday, saturday)],
    ])
  })
}

test "a wrong rewording that ran is never due, and can't be noted" {
  with_server(() => {
    dee = hire("dee", "desk")
    (path, print, _) = dock_fire.file_with_editions(dee)
    expect dee.put("{print}/rewordings/1", rewording(1, "Fire kills thirty.")).status() == 204
    text = dee.get(print).text_at("text")
    expect record_run(dee, print, text, dock_fire.title).int_at("number") == 1
    mended = rewording(1, "Fire kills three.", previous: "Fire kills thirty.")
    expect dee.put("{print}/rewordings/1", mended).status() == 204

    expect dee.get("{path}/runs/1").text_at("text").starts_with("Fire kills thirty.")
    expect_due(dee, path, [[]])
    expect refusal_of(send_note(dee, path, "print", 1, "A fire killed three people."))
      == "nothing_due"
    expect dee.delete(path).status() == 204
  })
}
