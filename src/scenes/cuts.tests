// The desk cuts a sentence from one edition.
import tasks
import server/scenarios { TestClient, anonymous, kill, start }
import ./newsroom { correction, hire, record_run, refusal_of, rewording, set_edition, with_server }
import ./samples/dock_fire
import ./samples/fire_chief

with scenarios

fn cut(desk: TestClient, edition: Str, id: Int) {
  expect desk.put("{edition}/cuts/{id}", "").status() == 204
}

fn lift(desk: TestClient, edition: Str, id: Int) {
  expect desk.delete("{edition}/cuts/{id}").status() == 204
}

// An edition's `omitted` and `cuts`.
fn left_out(reader: TestClient, edition: Str) -> (Text, Text) {
  shown = reader.get(edition)
  (shown.json_at("omitted"), shown.json_at("cuts"))
}

test "a cut gives its room to other sentences, in that edition alone, until it's lifted" {
  with_server(() => {
    dee = hire("dee", "desk")
    (path, print, web) = dock_fire.file_with_editions(dee)
    (master, full, uncut) = (dee.get(path), dee.get(web), dee.get(print))
    expect uncut.text_at("text") == dock_fire.print_text and uncut.int_at("words") == 13
    expect full.int_at("words") == 19 and full.json_at("cuts") == "[]"
    for _ in 0..2 {
      cut(dee, print, 2)
      expect dee.get(print).text_at("text") == dock_fire.cut_print_text
        and dee.get(print).int_at("words") == 11
      expect left_out(dee, print) == ("[2,4]", "[2]")
      expect dee.get(web).body == full.body and dee.get(path).body == master.body
    }

    lift(dee, print, 2)
    expect dee.get(print).body == uncut.body
    expect dee.get(web).body == full.body and dee.get(path).body == master.body
    expect dee.delete("{print}/cuts/2").status() == 404
  })
}

test "an edition with no limit leaves its cuts out, and lists them in the master's order" {
  with_server(() => {
    dee = hire("dee", "desk")
    (path, print, web) = dock_fire.file_with_editions(dee)
    for id in [4, 2] { cut(dee, web, id) }
    expect dee.get(web).int_at("words") == 11 and left_out(dee, web) == ("[2,4]", "[2,4]")

    expect dee.put("{path}/sentences/4/position", `{"before":1}`).status() == 204
    expect left_out(dee, web) == ("[4,2]", "[4,2]") and dee.get(print).int_at("words") == 13
  })
}

test "a sentence that's trimmed out can be cut, and stays cut whatever the limit becomes" {
  with_server(() => {
    dee = hire("dee", "desk")
    (path, print, _) = dock_fire.file_with_editions(dee)
    cut(dee, print, 3)
    expect dee.get(print).text_at("text") == dock_fire.print_text
      and left_out(dee, print) == ("[3]", "[3]")
    expect dee.get(set_edition(dee, path, "print", 19)).text_at("text") == dock_fire.print_text

    report = dee.get(set_edition(dee, path, "print", 4))
    expect report.text_at("status") == "too_long" and report.int_at("required_words") == 5
    expect report.json_at("cuts") == "[3]"
  })
}

test "a cut keeps the rewording, which becomes a conflict as usual, and goes with its sentence" {
  with_server(() => {
    dee = hire("dee", "desk")
    (path, print, _) = dock_fire.file_with_editions(dee)
    expect dee.put("{print}/rewordings/2", rewording(1, "More online.")).status() == 204
    cut(dee, print, 2)
    expect dee.get(print).text_at("text") == dock_fire.cut_print_text
    lift(dee, print, 2)
    expect dee.get(print).text_at("text")
      == "A fire killed three people. More online. Quay Road stays shut until Monday."

    cut(dee, print, 2)
    expect dee.patch("{path}/sentences/2", correction(1, "Follow our live blog.")).status() == 200
    corrected = dee.get(print)
    expect corrected.text_at("text") == dock_fire.cut_print_text
      and corrected.json_at("cuts") == "[2]"
    expect corrected.text_at("conflicts.0.rewording") == "More online."

    expect dee.delete("{path}/sentences/2?revision=2").status() == 204
    removed = dee.get(print)
    expect removed.json_at("cuts") == "[]" and removed.json_at("conflicts.0.corrected") == "null"
    expect dee.delete("{print}/cuts/2").status() == 404
  })
}

test "a cut settles no conflict, and settling one lifts no cut" {
  with_server(() => {
    dee = hire("dee", "desk")
    (path, print, _) = dock_fire.file_with_editions(dee)
    _ = dee.put("{print}/rewordings/2", rewording(1, "More online."))
    _ = dee.patch("{path}/sentences/2", correction(1, "Follow our live blog."))
    cut(dee, print, 2)
    lift(dee, print, 2)
    cut(dee, print, 2)
    expect dee.get(print).text_at("conflicts.0.rewording") == "More online."

    expect dee.put("{print}/rewordings/2", rewording(2, "See the blog.")).status() == 204
    expect left_out(dee, print) == ("[2,4]", "[2]")
    expect dee.delete("{print}/rewordings/2?previous=See%20the%20blog.").status() == 204
    expect left_out(dee, print) == ("[2,4]", "[2]")
  })
}

test "a cut leaves earlier runs alone, and neither makes a correction due nor clears one" {
  with_server(() => {
    dee = hire("dee", "desk")
    (path, print, web) = dock_fire.file_with_editions(dee)
    expect record_run(dee, print, dock_fire.print_text, dock_fire.title).int_at("number") == 1
    cut(dee, print, 2)
    expect dee.get("{path}/runs/1").int_at("words") == 13
    expect dee.get("/corrections").json_at("stories") == "[]"
    expect refusal_of(record_run(dee, print, dock_fire.print_text, dock_fire.title))
      == "edition_changed"
    expect record_run(dee, print, dock_fire.cut_print_text, dock_fire.title).int_at("number") == 2

    expect dee.patch("{path}/sentences/2", correction(1, "Follow our live blog.")).status() == 200
    owed = dee.get("/corrections")
    expect owed.int_at("stories.0.corrections.size") == 1
    expect owed.int_at("stories.0.corrections.0.run") == 1

    lift(dee, print, 2)
    for edition in [print, web] { cut(dee, edition, 2) }
    expect dee.get("/corrections").body == owed.body
  })
}

test "only the desk makes or lifts a cut, and only of something that exists" {
  with_server(() => {
    (ann, dee) = (hire("ann", "reporter"), hire("dee", "desk"))
    (path, print, _) = dock_fire.file_with_editions(dee)
    cut(dee, print, 2)
    for unknown in [
      "{print}/cuts/9",
      "{path}/editions/late/cuts/2",
      "/stories/x/editions/print/cuts/2",
    ] {
      expect dee.put(unknown, "").status() == 404 and dee.delete(unknown).status() == 404
    }

    for (caller, status) in [(ann, 403), (anonymous(), 401)] {
      expect caller.put("{print}/cuts/3", "").status() == status
      expect caller.delete("{print}/cuts/2").status() == status
    }

    expect ann.get(print).json_at("cuts") == "[2]"
  })
}

test "a cut outlasts a restart, but not its edition" {
  with_server(() => {
    dee = hire("dee", "desk")
    (path, print, web) = dock_fire.file_with_editions(dee)
    uncut = dee.get(print)
    for edition in [print, web] { cut(dee, edition, 2) }
    kill()
    start([])
    expect dee.get(print).json_at("cuts") == "[2]"

    expect dee.delete(print).status() == 204
    expect dee.get(set_edition(dee, path, "print", 13)).body == uncut.body
    expect dee.get(web).json_at("cuts") == "[2]"
  })
}

test "a quotation goes when its speaker is cut, but the speaker stays when it's cut" {
  with_server(() => {
    dee = hire("dee", "desk")
    web = set_edition(dee, fire_chief.file(dee), "web", none)
    cut(dee, web, 2)
    expect left_out(dee, web) == ("[2,3]", "[2]")
    expect dee.delete("{web}/cuts/3").status() == 404

    cut(dee, web, 3)
    lift(dee, web, 2)
    expect left_out(dee, web) == ("[3]", "[3]")
  })
}

test "a required sentence can't be cut, and nor can one that it depends on, however indirectly" {
  with_server(() => {
    dee = hire("dee", "desk")
    path = fire_chief.file(dee)
    expect dee.patch("{path}/sentences/1", `{"revision":1,"needs":[3]}`).status() == 200
    for edition in [set_edition(dee, path, "web", none), set_edition(dee, path, "alert", 1)] {
      uncut = dee.get(edition)
      for id in 1..=3 {
        expect refusal_of(dee.put("{edition}/cuts/{id}", "")) == "required"
      }

      expect dee.get(edition).body == uncut.body
      cut(dee, edition, 4)
    }
  })
}

test "a cut gives way while its sentence is required or needed by one that is, and then applies again" {
  with_server(() => {
    (ann, dee) = (hire("ann", "reporter"), hire("dee", "desk"))
    (path, print, _) = dock_fire.file_with_editions(dee)
    cut(dee, print, 2)
    (id, change, undo) = each(
      (2, `{"revision":1,"required":true}`, `{"revision":2,"required":false}`),
      (1, `{"revision":1,"needs":[2]}`, `{"revision":2,"needs":[]}`),
    )
    expect ann.patch("{path}/sentences/{id}", change).status() == 200
    expect dee.get(print).text_at("text") == dock_fire.print_text

    // Cutting it again is refused while it has to show, and the earlier cut stays.
    expect refusal_of(dee.put("{print}/cuts/2", "")) == "required"
    expect dee.get(print).text_at("text") == dock_fire.print_text
      and left_out(dee, print) == ("[3]", "[2]")
    expect dee.get(set_edition(dee, path, "print", 9)).int_at("required_words") == 10

    expect ann.patch("{path}/sentences/{id}", undo).status() == 200
    expect left_out(dee, set_edition(dee, path, "print", 13)) == ("[2,4]", "[2]")
    expect dee.get(print).text_at("text") == dock_fire.cut_print_text
    cut(dee, print, 2)
  })
}

test "correcting a sentence's text, wherever it's done, doesn't bring it back" {
  with_server(() => {
    (ann, dee) = (hire("ann", "reporter"), hire("dee", "desk"))
    (path, print, web) = dock_fire.file_with_editions(dee)
    cut(dee, print, 2)
    for at, place in [path, print, web] {
      expect ann.patch("{place}/sentences/2", correction(at + 1, "Live {at}.")).status() == 200
      expect dee.get(print).text_at("text") == dock_fire.cut_print_text
      expect dee.get(web).text_at("sentences.1.text") == "Live {at}."
    }
  })
}

test "when a cut races an edit that requires its sentence, the edit is kept and the sentence shows" {
  with_server(() => {
    (ann, dee) = (hire("ann", "reporter"), hire("dee", "desk"))
    (path, print, web) = dock_fire.file_with_editions(dee)
    (in_print, edited, in_web) = simulate(
      only: [],
      () => tasks.all(
        () => dee.put("{print}/cuts/2", "").status(),
        () => ann.patch("{path}/sentences/2", `{"revision":1,"required":true}`).status(),
        () => dee.put("{web}/cuts/4", "").status(),
      ),
    )

    expect edited == 200 and dee.get(print).text_at("text") == dock_fire.print_text
    cuts = dee.get(print).json_at("cuts")
    expect (in_print, cuts) == (204, "[2]") or (in_print, cuts) == (409, "[]")
    expect in_web == 204 and left_out(dee, web) == ("[4]", "[4]")
  })
}

test "a reporter who makes a sentence need a cut one takes it out of that edition too" {
  with_server(() => {
    (ann, dee) = (hire("ann", "reporter"), hire("dee", "desk"))
    (path, _, web) = dock_fire.file_with_editions(dee)
    cut(dee, web, 2)
    expect ann.patch("{path}/sentences/3", `{"revision":1,"needs":[2]}`).status() == 200
    expect dee.get(web).text_at("text") == "A fire killed three people. Police are investigating."
    expect left_out(dee, web) == ("[2,3]", "[2]")

    lift(dee, web, 2)
    expect dee.get(web).int_at("words") == 19
  })
}
