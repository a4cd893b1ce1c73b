// What the desk records when an edition goes out.
import json
import tasks
import time
import server/scenarios { kill, start }
import ./newsroom {
  add_member, correction, hire, log_in, record_run, refusal_of, rewording, with_server,
}
import ./samples/dock_fire
import ./samples/warehouse

with scenarios

test "a run has what its edition gave, and any member can read it after a restart" {
  with_server(() => {
    (ann, dee_id) = (hire("ann", "reporter"), add_member("dee", "desk"))
    (dee, began) = (log_in("dee"), Clock.now())
    (path, brief, _) = warehouse.file_with_runs(dee)
    expect log_in("chief").delete("/members/{dee_id}").status() == 204
    kill()
    start([])

    run = ann.get("{path}/runs/1")
    expect run.int_at("number") == 1 and run.text_at("edition") == "brief"
    expect run.text_at("title") == warehouse.title and run.int_at("words") == 9
    expect run.text_at("text") == warehouse.brief_text and run.text_at("by") == "dee"
    expect run.text_at("at").ends_with("Z")
    expect time.parse(run.text_at("at")) is some(at) and began - 1ms <= at <= Clock.now()
    expect run.json_at("sentences") == ann.get(brief).json_at("sentences")
    expect run.int_at("sentences.size") == 2 and run.text_at("sentences.0.source") == warehouse.lead
    expect not run.json_at("sentences.1").contains("source")
    expect run.json_at("due") == "[]" and run.json_at("notes") == "[]"

    headings = [(1, "brief", 9), (2, "web", 18)].map(((number, edition, words)) => {
      json.object()
        .put("number", number)
        .put("edition", edition)
        .put("by", "dee")
        .put("at", ann.get("{path}/runs/{number}").text_at("at"))
        .put("words", words)
        .put("due_count", 0)
        .finish()
    })

    expect ann.get("{path}/runs").json_at("runs") == "[{headings.join(",")}]"
    for number in ["3", "0", "-1", "one"] { expect ann.get("{path}/runs/{number}").status() == 404 }
    expect record_run(ann, brief, warehouse.brief_text, warehouse.title).status() == 403
  })
}

test "runs read as they did, whatever else changes" {
  with_server(() => {
    dee = hire("dee", "desk")
    (path, brief, _) = warehouse.file_with_runs(dee)
    before = [1, 2].map(number => dee.get("{path}/runs/{number}").body)
    expect dee.patch("{path}/sentences/2", `{"revision":1,"priority":1}`).status() == 200
    expect dee.put("{path}/sentences/3/position", `{"before":1}`).status() == 204
    expect dee.patch(path, `{"title":"Blaze"}`).status() == 204
    expect dee.post("{path}/sentences", `{"text":"Two are missing."}`).status() == 201
    reworded = rewording(1, "Three die in fire.", previous: "Fire kills three.")
    expect dee.put("{brief}/rewordings/1", reworded).status() == 204
    expect [1, 2].map(number => dee.get("{path}/runs/{number}").body) == before
  })
}

test "a run is refused if its edition is too long, has changed or is empty, in that order" {
  with_server(() => {
    dee = hire("dee", "desk")
    (path, brief, web) = warehouse.file_with_runs(dee)
    expect refusal_of(record_run(dee, brief, "{warehouse.brief_text} ", warehouse.title))
      == "edition_changed"
    for title in ["Warehouse burns ", "warehouse burns", ""] {
      expect refusal_of(record_run(dee, brief, warehouse.brief_text, title)) == "edition_changed"
    }

    expect dee.put(brief, `{"word_limit":2}`).status() == 204
    for (text, title) in [
      (warehouse.brief_text, warehouse.title),
      ("", warehouse.title),
      (warehouse.brief_text, "Blaze"),
    ] {
      expect refusal_of(record_run(dee, brief, text, title)) == "too_long"
    }

    expect dee.patch("{path}/sentences/1", `{"revision":1,"required":false}`).status() == 200
    expect refusal_of(record_run(dee, brief, warehouse.brief_text, warehouse.title))
      == "edition_changed"
    expect refusal_of(record_run(dee, brief, "", "Blaze")) == "edition_changed"
    expect refusal_of(record_run(dee, brief, "", warehouse.title)) == "empty_edition"
    expect record_run(dee, "{path}/editions/print", "", warehouse.title).status() == 404
    for body in [`{}`, `{"title":"Warehouse burns"}`] {
      expect dee.post("{web}/runs", body).status() == 400
    }

    expect record_run(dee, web, dee.get(web).text_at("text"), warehouse.title).body
      == `{"number":3}`
  })
}

test "a run is refused if the title has changed since the desk read it" {
  with_server(() => {
    (ann, dee) = (hire("ann", "reporter"), hire("dee", "desk"))
    (path, print, _) = dock_fire.file_with_editions(dee)
    text = dee.get(print).text_at("text")
    expect ann.patch(path, `{"title":"Arsonist kills thirty"}`).status() == 204
    expect dee.post("{print}/runs", json.object().put("text", text).finish()).status() == 400
    expect refusal_of(record_run(dee, print, text, "Dock fire")) == "edition_changed"
    expect dee.get("{path}/runs").json_at("runs") == "[]"

    expect ann.patch(path, `{"title":"Dock fire"}`).status() == 204
    expect record_run(dee, print, text, "Dock fire").int_at("number") == 1
    expect ann.patch(path, `{"title":"Fire at the docks"}`).status() == 204
    expect dee.get("{path}/runs/1").text_at("title") == "Dock fire"
    expect dee.get("/corrections").json_at("stories") == "[]"
  })
}

test "a conflict doesn't stop a run, and a run changes nothing in its story" {
  with_server(() => {
    dee = hire("dee", "desk")
    (path, brief, _) = warehouse.file_with_runs(dee)
    _ = dee.patch("{path}/sentences/1", correction(1, "Four died."))
    before = [path, brief, "/conflicts"].map(place => dee.get(place).body)
    text = "Four died. Quay Road stays shut until Monday."
    expect record_run(dee, brief, text, warehouse.title).status() == 201
    expect [path, brief, "/conflicts"].map(place => dee.get(place).body) == before
  })
}

test "each story numbers its own runs, which go when it does" {
  with_server(() => {
    dee = hire("dee", "desk")
    (deleted, kept) = (warehouse.file_with_runs(dee).0, warehouse.file_with_runs(dee).0)
    expect dee.delete(deleted).status() == 204
    expect dee.get("{deleted}/runs").status() == 404 and dee.get("{deleted}/runs/1").status() == 404
    expect dee.get("{kept}/runs").int_at("runs.size") == 2
  })
}

test "runs that race each get a number of their own" {
  with_server(() => {
    dee = hire("dee", "desk")
    (_, brief, _) = warehouse.file_with_runs(dee)
    numbers = simulate(
      only: [],
      () => tasks.map_index(
        3,
        _ => record_run(dee, brief, warehouse.brief_text, warehouse.title).int_at("number"),
      ),
    )

    expect numbers.sorted() == [3, 4, 5]
  })
}

test "a run that races a new title is refused, or has the one that was approved" {
  with_server(() => {
    (ann, dee) = (hire("ann", "reporter"), hire("dee", "desk"))
    (path, brief, _) = warehouse.file_with_runs(dee)
    (recorded, retitled) = simulate(
      only: [],
      () => tasks.all(
        () => record_run(dee, brief, warehouse.brief_text, warehouse.title),
        () => ann.patch(path, `{"title":"Arsonist kills thirty"}`),
      ),
    )

    expect retitled.status() == 204
    if recorded.status() == 201 {
      expect dee.get("{path}/runs/3").text_at("title") == warehouse.title
    } else {
      expect refusal_of(recorded) == "edition_changed" and dee.get("{path}/runs/3").status() == 404
    }
  })
}
