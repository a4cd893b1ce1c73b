// Edits that are sent to a line whose shared sentence the edition doesn't show.
import server/scenarios
import ./newsroom { correction, hire, refusal_of, rewording, set_edition, with_server }
import ./samples/dock_fire
import ./samples/fire_chief
import ./samples/warehouse

with scenarios

test "only a reworded line has a source, which is the master's text" {
  with_server(() => {
    dee = hire("dee", "desk")
    (path, brief, web) = warehouse.file_with_rewordings(dee)
    shown = dee.get(brief)
    expect shown.text_at("sentences.0.source") == warehouse.lead
    expect not shown.json_at("sentences.2").contains("source")
    expect not dee.get(web).body.contains("source")

    too_long = dee.get(set_edition(dee, path, "brief", 2))
    expect too_long.text_at("required_sentences.0.source") == warehouse.lead
  })
}

test "mending a typo in a rewording is refused, and the master keeps its lead" {
  with_server(() => {
    (ann, dee) = (hire("ann", "reporter"), hire("dee", "desk"))
    (path, brief, _) = warehouse.file_with_rewordings(dee)
    for member in [ann, dee] {
      reply = member.patch("{brief}/sentences/1", correction(1, "Fire kills three."))
      expect refusal_of(reply) == "reworded"
      expect reply.text_at("message").contains("replaces")
    }

    master = ann.get(path)
    expect master.text_at("sentences.0.text") == warehouse.lead
      and master.int_at("sentences.0.revision") == 1
    expect ann.get("/conflicts").json_at("stories") == "[]"
  })
}

test "a rewording that's sent back with a new priority changes only the priority" {
  with_server(() => {
    ann = hire("ann", "reporter")
    (path, brief, _) = warehouse.file_with_rewordings(hire("dee", "desk"))
    resent = `{"revision":1,"text":"Quay Road shut.","priority":2}`
    expect ann.patch("{brief}/sentences/2", resent).status() == 200

    master = ann.get(path)
    expect master.text_at("sentences.1.text") == "Quay Road stays shut until Monday."
    expect master.int_at("sentences.1.revision") == 2 and master.int_at("sentences.1.priority") == 2
    shown = ann.get(brief)
    expect shown.text_at("text") == "Fire kils three. Quay Road shut. Police are investigating."
    expect shown.json_at("conflicts") == "[]"
  })
}

test "sending a rewording back with its source leaves the master's text, which is edited directly" {
  with_server(() => {
    (ann, dee) = (hire("ann", "reporter"), hire("dee", "desk"))
    (path, print, web) = dock_fire.file_with_editions(dee)
    full = dee.get(web).text_at("text")
    expect dee.put("{print}/rewordings/1", rewording(1, "Three dead.")).status() == 204
    resent =
      `{"revision":1,"text":"Three dead.","priority":1,"replaces":"A fire killed three people."}`
    expect ann.patch("{print}/sentences/1", resent).status() == 200

    master = ann.get(path)
    expect master.text_at("sentences.0.text") == "A fire killed three people."
    expect master.int_at("sentences.0.priority") == 1 and master.int_at("sentences.0.revision") == 2
    expect ann.get(web).text_at("text") == full and ann.get(print).json_at("conflicts") == "[]"
    expect ann.get(print).text_at("text")
      == "Three dead. Follow our live updates below. Quay Road stays shut until Monday."

    misquoted = `{"revision":2,"text":"Three dead.","priority":1,"replaces":"Three dead."}`
    expect refusal_of(ann.patch("{print}/sentences/1", misquoted)) == "wrong_source"
    expect ann.patch("{path}/sentences/1", correction(2, "Three dead.")).status() == 200
    expect ann.get(web).text_at("text").starts_with("Three dead. Follow")
  })
}

const new_lead = "A fire at a dockside warehouse killed four people."

test "an edit that quotes the shared sentence corrects it everywhere, and raises a conflict" {
  with_server(() => {
    ann = hire("ann", "reporter")
    (_, brief, web) = warehouse.file_with_rewordings(hire("dee", "desk"))
    quoting = correction(1, new_lead, replaces: warehouse.lead)
    expect ann.patch("{brief}/sentences/1", quoting).status() == 200

    expect ann.get(web).text_at("text").starts_with(new_lead)
    shown = ann.get(brief)
    expect shown.text_at("text") == new_lead and shown.int_at("words") == 9
    expect shown.int_at("conflicts.size") == 1
    expect shown.text_at("conflicts.0.rewording") == "Fire kils three."
  })
}

test "a correction replaces a rewording, wherever it's made and however the rewording is resent" {
  with_server(() => {
    dee = hire("dee", "desk")
    path = fire_chief.file(dee)
    (brief, web) = (set_edition(dee, path, "brief", 6), set_edition(dee, path, "web", none))
    (body, keyed) = (rewording(1, "Fire kills three."), dee.with_header("idempotency-key", "k"))
    expect keyed.put("{brief}/rewordings/1", body).status() == 204

    place = [path, web, brief][each(0..3)]
    four = correction(1, "A fire killed four people.", replaces: fire_chief.lead)
    expect dee.patch("{place}/sentences/1", four).status() == 200
    expect keyed.put("{brief}/rewordings/1", body).body == ""
    expect refusal_of(dee.put("{brief}/rewordings/1", body)) == "stale_revision"

    shown = dee.get(brief)
    expect shown.text_at("text") == "A fire killed four people."
    expect shown.json_at("sentences.0.reworded") == "false"
    expect shown.header("cache-control") == "no-store"
  })
}

test "typing the shared sentence over a rewording is refused, since the edition wouldn't show it" {
  with_server(() => {
    (ann, dee) = (hire("ann", "reporter"), hire("dee", "desk"))
    path = fire_chief.file(ann)
    brief = set_edition(dee, path, "brief", 5)
    expect dee.put("{brief}/rewordings/1", rewording(1, "Fire kills thirty.")).status() == 204

    before = (ann.get(path).body, ann.get(brief).body)
    for quoted in [none, some(fire_chief.lead)] {
      typed = correction(1, fire_chief.lead, replaces: quoted)
      expect refusal_of(ann.patch("{brief}/sentences/1", typed)) == "reworded"
      expect (ann.get(path).body, ann.get(brief).body) == before
    }

    expect ann.get(brief).int_at("sentences.0.revision") == 1

    expect dee.delete("{brief}/rewordings/1?previous=Fire%20kills%20thirty.").status() == 204
    expect ann.get(brief).text_at("text") == fire_chief.lead
  })
}

test "a wrong quotation is refused, and changes nothing" {
  with_server(() => {
    ann = hire("ann", "reporter")
    (path, brief, _) = warehouse.file_with_rewordings(hire("dee", "desk"))
    before = (ann.get(path).body, ann.get(brief).body)
    for (place, body, code) in [
      (brief, correction(1, new_lead, replaces: "Fire kils three."), "wrong_source"),
      (path, correction(1, new_lead, replaces: "Fire kils three."), "wrong_source"),
      (brief, correction(1, new_lead, replaces: "{warehouse.lead} "), "wrong_source"),
      (path, `{"revision":1,"replaces":"","priority":2}`, "wrong_source"),
      (brief, correction(2, new_lead, replaces: "Fire kils three."), "stale_revision"),
      (path, correction(2, new_lead, replaces: "Fire kils three."), "stale_revision"),
    ] {
      expect refusal_of(ann.patch("{place}/sentences/1", body)) == code
      expect (ann.get(path).body, ann.get(brief).body) == before
    }
  })
}

test "a line that isn't reworded is corrected with no quotation, and removed with no conflict" {
  with_server(() => {
    ann = hire("ann", "reporter")
    (_, brief, web) = warehouse.file_with_rewordings(hire("dee", "desk"))
    expect ann.patch("{brief}/sentences/3", correction(1, "Police suspect arson.")).status() == 200
    expect ann.get(web).text_at("text").ends_with("Police suspect arson.")
    expect ann.delete("{brief}/sentences/3?revision=2").status() == 204
    expect ann.get("/conflicts").json_at("stories") == "[]"
  })
}

test "if the desk drops a rewording after it was read, only a quotation shows what was seen" {
  with_server(() => {
    (ann, dee) = (hire("ann", "reporter"), hire("dee", "desk"))
    (_, brief, web) = warehouse.file_with_rewordings(dee)
    seen = ann.get(brief).text_at("sentences.0.text")
    expect dee.delete("{brief}/rewordings/1?previous={seen.percent_encode()}").status() == 204

    quoting = ann.patch("{brief}/sentences/1", correction(1, "Fire kills three.", replaces: seen))
    expect refusal_of(quoting) == "wrong_source"
    expect ann.patch("{brief}/sentences/1", correction(1, "Fire kills three.")).status() == 200
    expect ann.get(web).text_at("sentences.0.text") == "Fire kills three."
  })
}

test "wherever an edit is accepted, that place then shows what was typed" {
  with_server(() => {
    dee = hire("dee", "desk")
    path = fire_chief.file(dee)
    (brief, web) = (set_edition(dee, path, "brief", 5), set_edition(dee, path, "web", none))
    texts = [fire_chief.lead, "Fire kills three.", "Fire kills four."]
    _ = dee.put("{brief}/rewordings/1", rewording(1, texts[each(0..2)]))

    (place, typed) = ([path, web, brief][each(0..3)], texts[each(0..3)])
    before = dee.get(place).body
    if dee.patch("{place}/sentences/1", correction(1, typed, replaces: texts[0])).status() == 200 {
      expect dee.get(place).text_at("sentences.0.text") == typed
    } else {
      expect place == brief and typed == texts[0] and dee.get(place).body == before
    }
  })
}

// A limit of 3 trims sentence 2 out of the brief, and its rewording still counts.
test "a shared sentence is only replaced by someone who was shown it, or who quotes it" {
  with_server(() => {
    dee = hire("dee", "desk")
    (path, brief, web) = warehouse.file_with_rewordings(dee)
    _ = set_edition(dee, path, "brief", each(10, 3))
    (shared, reworded) = ("Quay Road stays shut until Monday.", "Quay Road shut.")
    place = [path, web, brief][each(0..3)]
    typed = each(shared, reworded, "Quay Road open.")
    quoted = each(none, some(shared), some(reworded))

    _ = dee.patch("{place}/sentences/2", correction(1, typed, replaces: quoted))

    knows_it = if quoted is none { place != brief } else { quoted == shared }
    is_resent = place == brief and typed == reworded
    expect dee.get(web).text_at("sentences.1.text")
      == if knows_it and not is_resent { typed } else { shared }
  })
}
