import tasks
import server/scenarios
import ./newsroom { correction, hire, rewording, set_edition, with_server }
import ./samples/dock_fire
import ./samples/fire_chief

with scenarios

test "a rewording stays in its edition, and counts toward its limit" {
  with_server(() => {
    (ann, dee) = (hire("ann", "reporter"), hire("dee", "desk"))
    path = fire_chief.file(ann)
    (brief, alert) = (set_edition(dee, path, "brief", 6), set_edition(dee, path, "alert", 6))
    expect ann.put("{brief}/rewordings/1", rewording(1, "Fire kills three.")).status() == 403
    expect dee.put("{brief}/rewordings/1", rewording(1, "Fire kills three.")).status() == 204

    expect ann.get(brief).text_at("text") == "Fire kills three. Roads stay shut."
    expect ann.get(brief).json_at("sentences.0.reworded") == "true"
    expect ann.get(alert).text_at("text") == "A fire killed three people."
    expect ann.get(path).text_at("sentences.0.text") == "A fire killed three people."

    quoting = "{brief}/rewordings/1?previous=Fire%20kills%20three."
    expect ann.delete(quoting).status() == 403
    expect dee.delete(quoting).status() == 204
    expect dee.delete(quoting).status() == 404
    expect ann.get(brief).text_at("text") == "A fire killed three people."
  })
}

test "a correction replaces a rewording, wherever it's made and however the rewording is resent" {
  with_server(() => {
    dee = hire("dee", "desk")
    path = fire_chief.file(dee)
    (brief, web) = (set_edition(dee, path, "brief", 6), set_edition(dee, path, "web", none))
    (body, keyed) = (rewording(1, "Fire kills three."), dee.with_header("idempotency-key", "k"))
    expect keyed.put("{brief}/rewordings/1", body).status() == 204

    place = [path, web, brief][each(0..3)]
    four = correction(1, "A fire killed four people.", replaces: "A fire killed three people.")
    expect dee.patch("{place}/sentences/1", four).status() == 200
    expect keyed.put("{brief}/rewordings/1", body).body == ""
    expect dee.put("{brief}/rewordings/1", body).text_at("error") == "stale_revision"

    shown = dee.get(brief)
    expect shown.text_at("text") == "A fire killed four people."
    expect shown.json_at("sentences.0.reworded") == "false"
    expect shown.header("cache-control") == "no-store"
  })
}

test "typing the shared sentence over a rewording is refused, since the edition wouldn't show it" {
  with_server(() => {
    (ann, dee) = (hire("ann", "reporter"), hire("dee", "desk"))
    brief = set_edition(dee, fire_chief.file(ann), "brief", 5)
    expect dee.put("{brief}/rewordings/1", rewording(1, "Fire kills thirty.")).status() == 204

    reply = ann.patch("{brief}/sentences/1", correction(1, "A fire killed three people."))
    expect reply.status() == 409 and reply.text_at("error") == "reworded"
    expect ann.get(brief).int_at("sentences.0.revision") == 1

    expect dee.delete("{brief}/rewordings/1?previous=Fire%20kills%20thirty.").status() == 204
    expect ann.get(brief).text_at("text") == "A fire killed three people."
  })
}

test "wherever an edit is accepted, that place then shows what was typed" {
  with_server(() => {
    dee = hire("dee", "desk")
    path = fire_chief.file(dee)
    (brief, web) = (set_edition(dee, path, "brief", 5), set_edition(dee, path, "web", none))
    texts = ["A fire killed three people.", "Fire kills three.", "Fire kills four."]
    _ = dee.put("{brief}/rewordings/1", rewording(1, texts[each(0..2)]))

    (place, typed) = ([path, web, brief][each(0..3)], texts[each(0..3)])
    before = dee.get(place).body
    if dee.patch("{place}/sentences/1", correction(1, typed, replaces: texts[0])).status() == 200 {
      expect dee.get(place).text_at("sentences.0.text") == typed
    } else {
      expect place == brief and typed == texts[0] and dee.get(place).body == before
    }
  })
}

test "when a rewording races a correction, the correction is what's shown" {
  with_server(() => {
    (ann, dee) = (hire("ann", "reporter"), hire("dee", "desk"))
    path = fire_chief.file(ann)
    brief = set_edition(dee, path, "brief", 5)
    (reworded, corrected) = simulate(
      only: [],
      () => tasks.all(
        () => dee.put("{brief}/rewordings/1", rewording(1, "Fire kills three.")),
        () => ann.patch("{path}/sentences/1", correction(1, "A fire killed four people.")),
      ),
    )

    expect corrected.status() == 200
    shown = dee.get(brief)
    expect shown.text_at("text") == "A fire killed four people."

    // The desk's words are either kept as a conflict, or sent back.
    if reworded.status() == 204 {
      expect shown.text_at("conflicts.0.rewording") == "Fire kills three."
    } else {
      expect reworded.text_at("error") == "stale_revision" and shown.json_at("conflicts") == "[]"
    }
  })
}

test "a deleted edition's rewordings don't come back with its name" {
  with_server(() => {
    dee = hire("dee", "desk")
    path = fire_chief.file(dee)
    brief = set_edition(dee, path, "brief", 5)
    _ = dee.put("{brief}/rewordings/1", rewording(1, "Fire kills three."))
    expect dee.get(set_edition(dee, path, "brief", 3)).text_at("text") == "Fire kills three."

    _ = dee.delete(brief)
    expect dee.put("{brief}/rewordings/1", rewording(1, "Fire kills three.")).status() == 404
    expect dee.get(set_edition(dee, path, "brief", 5)).text_at("text")
      == "A fire killed three people."
  })
}

test "an edition lists its current rewordings in the master's order, even those that it doesn't show" {
  with_server(() => {
    dee = hire("dee", "desk")
    (path, print, web) = dock_fire.file_with_editions(dee)
    expect dee.put("{print}/rewordings/4", rewording(1, "Police probe.")).status() == 204
    expect dee.put("{print}/rewordings/3", rewording(1, "Road shut.")).status() == 204
    expect dee.put("{print}/cuts/3", "").status() == 204
    both = `[{"sentence":3,"text":"Road shut."},{"sentence":4,"text":"Police probe."}]`
    expect dee.get(print).json_at("rewordings") == both
    expect dee.get(web).json_at("rewordings") == "[]"

    report = dee.get(set_edition(dee, path, "print", 4))
    expect report.text_at("status") == "too_long" and report.json_at("rewordings") == both

    for id in [3, 4] {
      expect dee.patch("{path}/sentences/{id}", correction(1, "It's over.")).status() == 200
    }

    expect dee.get(print).json_at("rewordings") == "[]"
  })
}

test "a rewording stays current when a sentence that it needs is corrected" {
  with_server(() => {
    dee = hire("dee", "desk")
    (path, _, web) = dock_fire.file_with_editions(dee)
    (road, police) = ("Quay Road stays shut until Friday.", "Police will be there until Monday.")
    expect dee.patch("{path}/sentences/4", `{"revision":1,"needs":[3]}`).status() == 200
    expect dee.put("{web}/rewordings/4", rewording(2, police)).status() == 204
    expect dee.patch("{path}/sentences/3", correction(1, road)).status() == 200

    shown = dee.get(web)
    expect shown.text_at("text").ends_with("{road} {police}") and shown.json_at("conflicts") == "[]"
  })
}
