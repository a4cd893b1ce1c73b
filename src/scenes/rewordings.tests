// The desk rewords a sentence for one edition. Edits to such a line are in reworded_lines.tests.
import tasks
import server/scenarios
import ./newsroom { correction, hire, refusal_of, rewording, set_edition, with_server }
import ./samples/dock_fire
import ./samples/fire_chief

with scenarios

test "a rewording stays in its edition, and counts toward its limit" {
  with_server(() => {
    (ann, dee) = (hire("ann", "reporter"), hire("dee", "desk"))
    path = fire_chief.file(ann)
    (brief, alert) = (set_edition(dee, path, "brief", 6), set_edition(dee, path, "alert", 6))
    expect ann.put("{brief}/rewordings/1", rewording(1, "Fire kills three.")).status() == 403
    expect dee.put("{brief}/rewordings/1", rewording(1, "Fire kills three.")).status() == 204

    expect ann.get(brief).text_at("text") == "Fire kills three. Roads stay shut."
    expect ann.get(brief).json_at("sentences.0.reworded") == "true"
    expect ann.get(alert).text_at("text") == "A fire killed three people."
    expect ann.get(path).text_at("sentences.0.text") == "A fire killed three people."

    quoting = "{brief}/rewordings/1?previous=Fire%20kills%20three."
    expect ann.delete(quoting).status() == 403
    expect dee.delete(quoting).status() == 204
    expect dee.delete(quoting).status() == 404
    expect ann.get(brief).text_at("text") == "A fire killed three people."
  })
}

test "when a rewording races a correction, the correction is what's shown" {
  with_server(() => {
    (ann, dee) = (hire("ann", "reporter"), hire("dee", "desk"))
    path = fire_chief.file(ann)
    brief = set_edition(dee, path, "brief", 5)
    (reworded, corrected) = simulate(
      only: [],
      () => tasks.all(
        () => dee.put("{brief}/rewordings/1", rewording(1, "Fire kills three.")),
        () => ann.patch("{path}/sentences/1", correction(1, "A fire killed four people.")),
      ),
    )

    expect corrected.status() == 200
    shown = dee.get(brief)
    expect shown.text_at("text") == "A fire killed four people."

    // The desk's words are either kept as a conflict, or sent back.
    if reworded.status() == 204 {
      expect shown.text_at("conflicts.0.rewording") == "Fire kills three."
    } else {
      expect refusal_of(reworded) == "stale_revision" and shown.json_at("conflicts") == "[]"
    }
  })
}

test "a deleted edition's rewordings don't come back with its name" {
  with_server(() => {
    dee = hire("dee", "desk")
    path = fire_chief.file(dee)
    brief = set_edition(dee, path, "brief", 5)
    _ = dee.put("{brief}/rewordings/1", rewording(1, "Fire kills three."))
    expect dee.get(set_edition(dee, path, "brief", 3)).text_at("text") == "Fire kills three."

    _ = dee.delete(brief)
    expect dee.put("{brief}/rewordings/1", rewording(1, "Fire kills three.")).status() == 404
    expect dee.get(set_edition(dee, path, "brief", 5)).text_at("text")
      == "A fire killed three people."
  })
}

test "an edition lists its current rewordings in the master's order, even those that it doesn't show" {
  with_server(() => {
    dee = hire("dee", "desk")
    (path, print, web) = dock_fire.file_with_editions(dee)
    expect dee.put("{print}/rewordings/4", rewording(1, "Police probe.")).status() == 204
    expect dee.put("{print}/rewordings/3", rewording(1, "Road shut.")).status() == 204
    expect dee.put("{print}/cuts/3", "").status() == 204
    both = `[{"sentence":3,"text":"Road shut."},{"sentence":4,"text":"Police probe."}]`
    expect dee.get(print).json_at("rewordings") == both
    expect dee.get(web).json_at("rewordings") == "[]"

    report = dee.get(set_edition(dee, path, "print", 4))
    expect report.text_at("status") == "too_long" and report.json_at("rewordings") == both

    for id in [3, 4] {
      expect dee.patch("{path}/sentences/{id}", correction(1, "It's over.")).status() == 200
    }

    expect dee.get(print).json_at("rewordings") == "[]"
  })
}

test "a rewording stays current when a sentence that it needs is corrected" {
  with_server(() => {
    dee = hire("dee", "desk")
    (path, _, web) = dock_fire.file_with_editions(dee)
    (road, police) = ("Quay Road stays shut until Friday.", "Police will be there until Monday.")
    expect dee.patch("{path}/sentences/4", `{"revision":1,"needs":[3]}`).status() == 200
    expect dee.put("{web}/rewordings/4", rewording(2, police)).status() == 204
    expect dee.patch("{path}/sentences/3", correction(1, road)).status() == 200

    shown = dee.get(web)
    expect shown.text_at("text").ends_with("{road} {police}") and shown.json_at("conflicts") == "[]"
  })
}
