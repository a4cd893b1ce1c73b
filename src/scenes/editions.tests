import json
import server/scenarios
import ./newsroom { correction, hire, refusal_of, rewording, set_edition, with_server }
import ./samples/dock_fire
import ./samples/fire_chief

with scenarios

test "each edition is trimmed to its own limit" {
  with_server(() => {
    dee = hire("dee", "desk")
    path = fire_chief.file(dee)
    full = dee.get(set_edition(dee, path, "web", none))
    expect full.int_at("words") == 16 and full.json_at("omitted") == "[]"
    expect dee.get(set_edition(dee, path, "print", 13)).text_at("text")
      == "A fire killed three people. Chief Ada Okoro spoke. “It's out,” she said."

    // The quotation would fit, but not with its speaker.
    brief = dee.get(set_edition(dee, path, "brief", 11))
    expect brief.text_at("text") == "A fire killed three people. Roads stay shut."
    expect brief.text_at("status") == "fits" and brief.json_at("omitted") == "[2,3]"
    expect dee.get(path).json_at("editions.2") == `{"name":"brief","word_limit":11}`
  })
}

test "a line has the revision to edit it by, and says whether it's a rewording" {
  with_server(() => {
    dee = hire("dee", "desk")
    path = fire_chief.file(dee)
    brief = set_edition(dee, path, "brief", 5)
    expect dee.patch("{path}/sentences/1", correction(1, "Four died.")).status() == 200
    expect dee.put("{brief}/rewordings/4", rewording(1, "Roads shut.")).status() == 204
    corrected = `{"id":1,"revision":2,"text":"Four died.","words":2,"reworded":false}`
    reworded = `{"id":4,"revision":1,"text":"Roads shut.","words":2,"reworded":true,"source":"Roads stay shut."}`
    expect dee.get(brief).json_at("sentences") == "[{corrected},{reworded}]"
  })
}

test "a correction that makes an edition too long is kept, and the edition reports it" {
  with_server(() => {
    dee = hire("dee", "desk")
    path = fire_chief.file(dee)
    alert = set_edition(dee, path, "alert", 5)
    expect dee.get(alert).text_at("text") == "A fire killed three people."

    longer = correction(1, "A fire killed at least four people.")
    expect dee.patch("{path}/sentences/1", longer).status() == 200
    report = dee.get(alert)
    expect report.text_at("status") == "too_long" and report.int_at("required_words") == 7
    expect report.int_at("required_sentences.0.id") == 1
    expect not json.parse(report.body).at("text").has_value()

    expect dee.get(set_edition(dee, path, "alert", 7)).text_at("status") == "fits"
  })
}

test "only the desk sets and deletes editions" {
  with_server(() => {
    (ann, dee) = (hire("ann", "reporter"), hire("dee", "desk"))
    brief = set_edition(dee, fire_chief.file(ann), "brief", 12)
    expect ann.put(brief, `{"word_limit":99}`).status() == 403 and ann.delete(brief).status() == 403
    expect ann.get(brief).int_at("word_limit") == 12
    expect dee.delete(brief).status() == 204
    expect ann.get(brief).status() == 404 and dee.delete(brief).status() == 404
  })
}

test "an edition needs a plain name, and a limit that's positive or null" {
  with_server(() => {
    dee = hire("dee", "desk")
    path = fire_chief.file(dee)
    expect dee.put("{path}/editions/Late%20City", `{"word_limit":9}`).status() == 400
    expect dee.put("{path}/editions/late", `{"word_limit":0}`).status() == 400
    expect dee.put("{path}/editions/late", `{}`).status() == 400
  })
}

test "edits made in one edition reach the master and the other editions" {
  with_server(() => {
    (ann, dee) = (hire("ann", "reporter"), hire("dee", "desk"))
    path = fire_chief.file(ann)
    (brief, web) = (set_edition(dee, path, "brief", 11), set_edition(dee, path, "web", none))

    expect ann.patch("{brief}/sentences/1", correction(1, "A fire killed four.")).status() == 200
    expect ann.post("{brief}/sentences", `{"text":"Crews remain.","before":4}`).status() == 201
    expect ann.delete("{brief}/sentences/4?revision=1").status() == 204
    expect ann.put("{web}/sentences/5/position", `{"before":2}`).status() == 204

    expect ann.get(path).text_at("sentences.0.text") == "A fire killed four."
    expect ann.get(brief).text_at("text")
      == "A fire killed four. Crews remain. Chief Ada Okoro spoke."
    expect ann.get(web).text_at("text")
      == "A fire killed four. Crews remain. Chief Ada Okoro spoke. “It's out,” she said."
  })
}

test "an edit in an edition that doesn't exist changes nothing" {
  with_server(() => {
    ann = hire("ann", "reporter")
    path = fire_chief.file(ann)
    expect ann.patch("{path}/editions/late/sentences/1", correction(1, "No.")).status() == 404
    expect ann.get(path).int_at("sentences.0.revision") == 1
  })
}

test "a sentence that's added in an edition needs only what exists, and is trimmed like any other" {
  with_server(() => {
    dee = hire("dee", "desk")
    (_, print, web) = dock_fire.file_with_editions(dee)
    place = "{print}/sentences"
    expect dee.post(place, `{"text":"Two are missing.","before":9,"needs":[9]}`).status() == 404
    expect refusal_of(dee.post(place, `{"text":"Two are missing.","needs":[5]}`)) == "unknown_need"
    added = dee.post(place, `{"text":"Two are missing.","priority":9}`)
    expect added.status() == 201 and added.int_at("id") == 5

    expect dee.get(print).int_at("words") == 13 and dee.get(print).json_at("omitted") == "[3,5]"
    expect dee.get(web).int_at("words") == 22
  })
}
