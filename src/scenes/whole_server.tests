// Tests that cover every route, or every point at which a write can fail.
import json
import tasks
import server/access_test { Customer }
import server/request_search
import server/scenarios { Reply, TestClient, anonymous }
import server/two_worlds
import ./newsroom {
  add_member, correction, hire, log_in, record_run, rewording, send_note, set_edition, with_server,
}
import ./samples/fire_chief
import ./samples/warehouse

with scenarios

// The set-up passes through a rewording, a cut, a run, a conflict and a note, so that generated
// requests can reach them.
fn set_up_newsroom(name: Str) -> Customer {
  (chief, desk, reporter) = (log_in("chief"), hire("{name}-desk", "desk"), hire(name, "reporter"))
  leaver_id = add_member("{name}-leaver", "desk")
  leaver = log_in("{name}-leaver")
  expect chief.delete("/members/{leaver_id}").status() == 204
  passwords = json.object()
    .put("old_password", "{name}-spare password")
    .put("new_password", "another password")
  _ = hire("{name}-spare", "reporter").put("/me/password", passwords.finish())

  path = fire_chief.file(reporter)
  _ = reporter.patch(path, json.object().put("title", "Fire, by {name}").finish())
  brief = set_edition(desk, path, "brief", 9)
  _ = desk.put("{brief}/rewordings/1", rewording(1, "{name} saw a fire."))
  _ = desk.put("{brief}/rewordings/4", rewording(1, "Roads shut."))
  _ = desk.put("{brief}/rewordings/2", rewording(1, "Ada spoke."))
  expect desk.put("{brief}/rewordings/2", rewording(1, "Ada said.", previous: "Ada spoke."))
      .status()
    == 204
  expect desk.delete("{brief}/rewordings/2?previous=Ada%20said.").status() == 204
  expect desk.put("{brief}/cuts/3", "").status() == 204
  expect record_run(desk, brief, desk.get(brief).text_at("text"), "Fire, by {name}").status() == 201
  _ = reporter.patch(
    "{brief}/sentences/1",
    correction(1, "Four died, {name} says.", replaces: fire_chief.lead),
  )
  _ = reporter.patch(
    "{path}/sentences/2",
    correction(1, "Okoro spoke.", replaces: "Chief Ada Okoro spoke."),
  )
  expect send_note(desk, path, "brief", 1, "Four died, {name} says.").status() == 204
  _ = reporter.patch("{path}/sentences/4", correction(1, "Roads have reopened."))
  Customer {
    people: [chief, desk, reporter],
    refused: [
      (leaver, "/* except /login /healthz"),
      (desk, "/members/*"),
      (reporter, "/members/*"),
      (reporter, "DELETE /stories/:id"),
      (reporter, "PUT DELETE /stories/:id/editions/:name"),
      (reporter, "/stories/:id/editions/:name/rewordings/*"),
      (reporter, "/stories/:id/editions/:name/cuts/*"),
      (reporter, "POST /stories/:id/editions/:name/runs"),
      (reporter, "POST /stories/:id/corrections"),
    ],
  }
}

test "each route refuses strangers, people who have left, and roles that are too low" {
  set_time_limit(5m)
  access_test.run(with_server, set_up_newsroom, [:shared("/*")])
}

test "neither a stranger nor someone who has left can tell that a story was filed" {
  set_time_limit(5m)
  two_worlds.run(with_server, worlds => {
    (dee, leaver_id) = (hire("dee", "desk"), add_member("lee", "desk"))
    outsiders = [log_in("lee"), anonymous()]
    expect log_in("chief").delete("/members/{leaver_id}").status() == 204
    path = fire_chief.file(dee)
    _ = worlds.secretly(owner: dee, outsiders, () => dee.post("/stories", `{"title":"Scoop"}`))
    for outsider in outsiders {
      _ = record_run(outsider, "{path}/editions/brief", fire_chief.lead, "Scoop")
      _ = send_note(outsider, path, "brief", 1, "Scoop")
    }
  })
}

test "someone who has left can't tell that a story they knew was corrected" {
  set_time_limit(5m)
  two_worlds.run(with_server, worlds => {
    (dee, leaver_id) = (hire("dee", "desk"), add_member("lee", "desk"))
    lee = log_in("lee")
    path = fire_chief.file(lee)
    brief = set_edition(lee, path, "brief", 9)
    expect lee.put("{brief}/rewordings/1", rewording(1, "Fire kills three.")).status() == 204
    expect record_run(lee, brief, lee.get(brief).text_at("text"), fire_chief.title).status() == 201
    expect log_in("chief").delete("/members/{leaver_id}").status() == 204
    _ = worlds.secretly(owner: dee, outsiders: [lee, anonymous()], () => {
      dee.patch("{brief}/sentences/1", correction(1, "It was arson.", replaces: fire_chief.lead))
    })

    for outsider in [lee, anonymous()] {
      _ = send_note(outsider, path, "brief", 1, "It was arson.")
    }
  })
}

test "no sequence of requests breaks a rule or gets a 500" (seed: request_search.Seed) {
  set_time_limit(5m)
  request_search.run(with_server, seed, set_up_newsroom)
}

fn send_edit(ann: TestClient, brief: Str, which: Int) -> Reply {
  keyed = ann.with_header("idempotency-key", "key-{which}")
  if which == 0 {
    keyed.patch(
      "{brief}/sentences/1",
      correction(1, "A fire killed four people.", replaces: fire_chief.lead),
    )
  } else {
    keyed.post("{brief}/sentences", `{"text":"Two are missing."}`)
  }
}

// This runs many times, with a crash, a power loss or a disk fault at each write and sync in turn.
test "whatever fails, a correction is saved with its conflict or not at all, and only once" {
  with_server(() => {
    dee = hire("dee", "desk")
    path = fire_chief.file(dee)
    brief = set_edition(dee, path, "brief", 5)
    _ = dee.put("{brief}/rewordings/1", rewording(1, "Fire kills three."))
    replies = simulate(() => tasks.map_index(2, which => send_edit(dee, brief, which)))

    is_corrected = dee.get(path).text_at("sentences.0.text") == "A fire killed four people."
    if replies[0].end is :status(200) { expect is_corrected }
    shown = dee.get(brief)
    expect shown.int_at("conflicts.size") == if is_corrected { 1 } else { 0 }
    expect shown.text_at("text")
      == if is_corrected { "A fire killed four people." } else { "Fire kills three." }

    expect send_edit(dee, brief, 0).status() == 200 and send_edit(dee, brief, 1).status() == 201
    expect dee.get(path).int_at("sentences.size") == 5
    expect dee.get(brief).int_at("conflicts.0.revision") == 2
  })
}

test "whatever fails, a run and a note are each saved whole or not at all, and only once" {
  with_server(() => {
    dee = hire("dee", "desk")
    (path, _, web) = warehouse.file_with_runs(dee)
    expect dee.delete("{path}/sentences/3?revision=1").status() == 204
    text = warehouse.web_text.trim_suffix(" Police are investigating.")
    (runner, noter) =
      (dee.with_header("idempotency-key", "run"), dee.with_header("idempotency-key", "note"))
    (ran, noted) = simulate(() => {
      tasks.all(
        () => record_run(runner, web, text, warehouse.title),
        () => send_note(noter, path, "web", 3, none),
      )
    })

    if ran.end is :status(201) { expect dee.get("{path}/runs/3").text_at("text") == text }
    notes = dee.get("{path}/runs/2").int_at("notes.size")
    if noted.end is :status(204) { expect notes == 1 }
    expect dee.get("{path}/runs/2").int_at("due.size") == 1 - notes
    expect dee.get("/corrections").int_at("stories.size") == 1 - notes

    expect record_run(runner, web, text, warehouse.title).int_at("number") == 3
    expect send_note(noter, path, "web", 3, none).status() == 204
    expect dee.get("{path}/runs").int_at("runs.size") == 3
    expect dee.get("{path}/runs/2").int_at("notes.size") == 1
  })
}

test "whatever fails, a cut that's acknowledged stays made, and one that's lifted stays lifted" {
  with_server(() => {
    dee = hire("dee", "desk")
    path = fire_chief.file(dee)
    (print, web) = (set_edition(dee, path, "print", 16), set_edition(dee, path, "web", none))
    expect dee.put("{web}/cuts/4", "").status() == 204
    (made, lifted) = simulate(
      () => tasks.all(() => dee.put("{print}/cuts/4", ""), () => dee.delete("{web}/cuts/4"))
    )

    if made.end is :status(204) { expect dee.get(print).json_at("cuts") == "[4]" }
    if lifted.end is :status(204) { expect dee.get(web).json_at("cuts") == "[]" }
    for shown in [dee.get(print), dee.get(web)] {
      expect shown.json_at("omitted") == shown.json_at("cuts")
    }
  })
}
