// What becomes of the desk's words when the sentence beneath them is removed.
import json
import tasks
import server/scenarios { kill, start }
import ./newsroom { correction, hire, rewording, set_edition, with_server }
import ./samples/warehouse

with scenarios

test "a removed sentence's rewording becomes a conflict, which outlasts new sentences and a restart" {
  with_server(() => {
    (ann, dee) = (hire("ann", "reporter"), hire("dee", "desk"))
    (path, brief, web) = warehouse.file_with_rewordings(dee)
    (remover, place) = ([ann, dee][each(0..2)], [path, brief, web][each(0..3)])
    expect remover.delete("{place}/sentences/2?revision=1").status() == 204
    expect ann.get(brief).text_at("text") == "Fire kils three. Police are investigating."

    notice = json.object()
      .put("edition", "brief")
      .put("sentence", 2)
      .put("revision", 1)
      .put("rewording", "Quay Road shut.")
      .put("source", "Quay Road stays shut until Monday.")
      .finish()
      .replace("}", `,"corrected":null}`)
    for step in 0..3 {
      if step == 1 {
        added = ann.post("{path}/sentences", `{"text":"Quay Road reopens on Friday."}`)
        expect added.int_at("id") == 4
      } else if step == 2 {
        kill()
        start([])
      }

      expect ann.get(brief).json_at("conflicts") == "[{notice}]"
      expect ann.get("/conflicts").json_at("stories.0.conflicts") == "[{notice}]"
      expect ann.get(web).json_at("conflicts") == "[]"
    }
  })
}

test "only the desk settles a removed sentence's conflict, by deleting the rewording" {
  with_server(() => {
    (ann, dee) = (hire("ann", "reporter"), hire("dee", "desk"))
    (path, brief, web) = warehouse.file_with_rewordings(dee)
    expect ann.delete("{path}/sentences/2?revision=1").status() == 204

    expect ann.delete("{brief}/rewordings/2").status() == 403
    expect dee.delete("{web}/rewordings/2").status() == 404
    expect dee.put("{brief}/rewordings/2", rewording(1, "Quay Road shut.")).status() == 404
    expect dee.delete("{brief}/rewordings/2").status() == 204
    expect dee.delete("{brief}/rewordings/2").status() == 404
    expect dee.get("/conflicts").json_at("stories") == "[]"
  })
}

test "a removed sentence keeps the conflict that it had, which is listed after the others" {
  with_server(() => {
    ann = hire("ann", "reporter")
    (path, brief, _) = warehouse.file_with_rewordings(hire("dee", "desk"))
    _ = ann.patch("{path}/sentences/1", correction(1, "A fire killed four people."))
    expect ann.delete("{path}/sentences/1?revision=2").status() == 204
    _ = ann.patch("{path}/sentences/2", correction(1, "Quay Road stays shut until Friday."))

    shown = ann.get(brief)
    expect shown.int_at("conflicts.size") == 2 and shown.int_at("conflicts.0.sentence") == 2
    expect shown.int_at("conflicts.1.sentence") == 1 and shown.int_at("conflicts.1.revision") == 2
    expect shown.text_at("conflicts.1.rewording") == "Fire kils three."
    expect shown.text_at("conflicts.1.source") == warehouse.lead
    expect shown.json_at("conflicts.1.corrected") == "null"
  })
}

test "removed sentences' conflicts are listed by id, and go with their edition or their story" {
  with_server(() => {
    dee = hire("dee", "desk")
    (path, brief, web) = warehouse.file_with_rewordings(dee)
    _ = dee.put("{web}/rewordings/2", rewording(1, "Quay Road is shut."))
    for id in [2, 1] { _ = dee.delete("{path}/sentences/{id}?revision=1") }
    shown = dee.get(brief)
    expect shown.int_at("conflicts.0.sentence") == 1 and shown.int_at("conflicts.1.sentence") == 2

    expect dee.delete(brief).status() == 204
    expect dee.get(set_edition(dee, path, "brief", 10)).json_at("conflicts") == "[]"
    listed = dee.get("/conflicts")
    expect listed.int_at("stories.0.conflicts.size") == 1
    expect listed.text_at("stories.0.conflicts.0.rewording") == "Quay Road is shut."

    expect dee.delete(path).status() == 204
    expect dee.get("/conflicts").json_at("stories") == "[]"
  })
}

test "when a rewording races a removal, the desk's words are kept or sent back" {
  with_server(() => {
    (ann, dee) = (hire("ann", "reporter"), hire("dee", "desk"))
    (path, brief, _) = warehouse.file_with_rewordings(dee)
    shorter = rewording(1, "Road shut.", previous: "Quay Road shut.")
    (reworded, removed) = simulate(
      only: [],
      () => tasks.all(
        () => dee.put("{brief}/rewordings/2", shorter).status(),
        () => ann.delete("{path}/sentences/2?revision=1").status(),
      ),
    )

    kept = dee.get(brief).text_at("conflicts.0.rewording")
    expect removed == 204
    expect (reworded, kept) == (204, "Road shut.") or (reworded, kept) == (404, "Quay Road shut.")
  })
}
