// Edits that are sent to a line whose shared sentence the edition doesn't show.
import server/scenarios
import ./newsroom { correction, hire, refusal_of, rewording, set_edition, with_server }
import ./samples/dock_fire
import ./samples/warehouse

with scenarios

test "only a reworded line has a source, which is the master's text" {
  with_server(() => {
    dee = hire("dee", "desk")
    (path, brief, web) = warehouse.file_with_rewordings(dee)
    shown = dee.get(brief)
    expect shown.text_at("sentences.0.source") == warehouse.lead
    expect not shown.json_at("sentences.2").contains("source")
    expect not dee.get(web).body.contains("source")

    too_long = dee.get(set_edition(dee, path, "brief", 2))
    expect too_long.text_at("required_sentences.0.source") == warehouse.lead
  })
}

test "mending a typo in a rewording is refused, and the master keeps its lead" {
  with_server(() => {
    (ann, dee) = (hire("ann", "reporter"), hire("dee", "desk"))
    (path, brief, _) = warehouse.file_with_rewordings(dee)
    for member in [ann, dee] {
      reply = member.patch("{brief}/sentences/1", correction(1, "Fire kills three."))
      expect reply.status() == 409 and reply.text_at("error") == "reworded"
      expect reply.text_at("message").contains("replaces")
    }

    master = ann.get(path)
    expect master.text_at("sentences.0.text") == warehouse.lead
      and master.int_at("sentences.0.revision") == 1
    expect ann.get("/conflicts").json_at("stories") == "[]"
  })
}

test "a rewording that's sent back with a new priority changes only the priority" {
  with_server(() => {
    ann = hire("ann", "reporter")
    (path, brief, _) = warehouse.file_with_rewordings(hire("dee", "desk"))
    resent = `{"revision":1,"text":"Quay Road shut.","priority":2}`
    expect ann.patch("{brief}/sentences/2", resent).status() == 200

    master = ann.get(path)
    expect master.text_at("sentences.1.text") == "Quay Road stays shut until Monday."
    expect master.int_at("sentences.1.revision") == 2 and master.int_at("sentences.1.priority") == 2
    shown = ann.get(brief)
    expect shown.text_at("text") == "Fire kils three. Quay Road shut. Police are investigating."
    expect shown.json_at("conflicts") == "[]"
  })
}

test "sending a rewording back with its source leaves the master's text, which is edited directly" {
  with_server(() => {
    (ann, dee) = (hire("ann", "reporter"), hire("dee", "desk"))
    (path, print, web) = dock_fire.file_with_editions(dee)
    full = dee.get(web).text_at("text")
    expect dee.put("{print}/rewordings/1", rewording(1, "Three dead.")).status() == 204
    resent =
      `{"revision":1,"text":"Three dead.","priority":1,"replaces":"A fire killed three people."}`
    expect ann.patch("{print}/sentences/1", resent).status() == 200

    master = ann.get(path)
    expect master.text_at("sentences.0.text") == "A fire killed three people."
    expect master.int_at("sentences.0.priority") == 1 and master.int_at("sentences.0.revision") == 2
    expect ann.get(web).text_at("text") == full and ann.get(print).json_at("conflicts") == "[]"
    expect ann.get(print).text_at("text")
      == "Three dead. Follow our live updates below. Quay Road stays shut until Monday."

    misquoted = `{"revision":2,"text":"Three dead.","priority":1,"replaces":"Three dead."}`
    expect refusal_of(ann.patch("{print}/sentences/1", misquoted)) == "wrong_source"
    expect ann.patch("{path}/sentences/1", correction(2, "Three dead.")).status() == 200
    expect ann.get(web).text_at("text").starts_with("Three dead. Follow")
  })
}

const new_lead = "A fire at a dockside warehouse killed four people."

test "an edit that quotes the shared sentence corrects it everywhere, and raises a conflict" {
  with_server(() => {
    ann = hire("ann", "reporter")
    (_, brief, web) = warehouse.file_with_rewordings(hire("dee", "desk"))
    quoting = correction(1, new_lead, replaces: warehouse.lead)
    expect ann.patch("{brief}/sentences/1", quoting).status() == 200

    expect ann.get(web).text_at("text").starts_with(new_lead)
    shown = ann.get(brief)
    expect shown.text_at("text") == new_lead and shown.int_at("words") == 9
    expect shown.int_at("conflicts.size") == 1
    expect shown.text_at("conflicts.0.rewording") == "Fire kils three."
  })
}

test "a wrong quotation is refused, as is the shared sentence typed over a rewording" {
  with_server(() => {
    ann = hire("ann", "reporter")
    (path, brief, _) = warehouse.file_with_rewordings(hire("dee", "desk"))
    before = (ann.get(path).body, ann.get(brief).body)
    for (place, body, code) in [
      (brief, correction(1, new_lead, replaces: "Fire kils three."), "wrong_source"),
      (path, correction(1, new_lead, replaces: "Fire kils three."), "wrong_source"),
      (brief, correction(1, new_lead, replaces: "{warehouse.lead} "), "wrong_source"),
      (path, `{"revision":1,"replaces":"","priority":2}`, "wrong_source"),
      (brief, correction(2, new_lead, replaces: "Fire kils three."), "stale_revision"),
      (path, correction(2, new_lead, replaces: "Fire kils three."), "stale_revision"),
      (brief, correction(1, warehouse.lead, replaces: warehouse.lead), "reworded"),
    ] {
      reply = ann.patch("{place}/sentences/1", body)
      expect reply.status() == 409 and reply.text_at("error") == code
      expect (ann.get(path).body, ann.get(brief).body) == before
    }
  })
}

test "a line that isn't reworded is corrected with no quotation, and removed with no conflict" {
  with_server(() => {
    ann = hire("ann", "reporter")
    (_, brief, web) = warehouse.file_with_rewordings(hire("dee", "desk"))
    expect ann.patch("{brief}/sentences/3", correction(1, "Police suspect arson.")).status() == 200
    expect ann.get(web).text_at("text").ends_with("Police suspect arson.")
    expect ann.delete("{brief}/sentences/3?revision=2").status() == 204
    expect ann.get("/conflicts").json_at("stories") == "[]"
  })
}

test "if the desk drops a rewording after it was read, only a quotation shows what was seen" {
  with_server(() => {
    (ann, dee) = (hire("ann", "reporter"), hire("dee", "desk"))
    (_, brief, web) = warehouse.file_with_rewordings(dee)
    seen = ann.get(brief).text_at("sentences.0.text")
    expect dee.delete("{brief}/rewordings/1?previous={seen.percent_encode()}").status() == 204

    quoting = ann.patch("{brief}/sentences/1", correction(1, "Fire kills three.", replaces: seen))
    expect quoting.text_at("error") == "wrong_source"
    expect ann.patch("{brief}/sentences/1", correction(1, "Fire kills three.")).status() == 200
    expect ann.get(web).text_at("sentences.0.text") == "Fire kills three."
  })
}

// A limit of 3 trims sentence 2 out of the brief, and its rewording still counts.
test "a shared sentence is only replaced by someone who was shown it, or who quotes it" {
  with_server(() => {
    dee = hire("dee", "desk")
    (path, brief, web) = warehouse.file_with_rewordings(dee)
    _ = set_edition(dee, path, "brief", each(10, 3))
    (shared, reworded) = ("Quay Road stays shut until Monday.", "Quay Road shut.")
    place = [path, web, brief][each(0..3)]
    typed = each(shared, reworded, "Quay Road open.")
    quoted = each(none, some(shared), some(reworded))

    _ = dee.patch("{place}/sentences/2", correction(1, typed, replaces: quoted))

    knows_it = if quoted is none { place != brief } else { quoted == shared }
    is_resent = place == brief and typed == reworded
    expect dee.get(web).text_at("sentences.1.text")
      == if knows_it and not is_resent { typed } else { shared }
  })
}
