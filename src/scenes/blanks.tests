// Text that a reader would see nothing of.
import json
import server/scenarios
import ./newsroom {
  correction, file_live_story, hire, record_run, with_corrected, with_server, with_updates,
}

with scenarios

test "invisible text is refused as a sentence, a rewording, a title or a note" {
  with_server(() => {
    dee = hire("dee", "desk")
    (path, print, _) = file_live_story(dee)
    expect record_run(dee, print, with_updates).status() == 201
    expect dee.patch("{path}/sentences/4", correction(1, "It's over.")).status() == 200
    places = ["/stories", path, print, "{path}/runs/1"]
    before = places.map(place => dee.get(place).body)

    for blank in ["\u{200b}", "\u{feff} \u{ad}"] {
      sentence = json.object().put("text", blank).finish()
      title = json.object().put("title", blank).finish()
      note = json.object().put("edition", "print").put("sentence", 4).put("note", blank).finish()
      expect dee.post("/stories", `{"title":"Fire","sentences":[` + sentence + `]}`).status() == 400
      for place in [path, print] {
        expect dee.post("{place}/sentences", sentence).status() == 400
        expect dee.patch("{place}/sentences/1", correction(1, blank)).status() == 400
      }

      expect dee.put("{print}/rewordings/1", correction(1, blank)).status() == 400
      expect dee.post("/stories", title).status() == 400 and dee.patch(path, title).status() == 400
      expect dee.post("{path}/corrections", with_corrected(note, "It's over.")).status() == 400
    }

    expect places.map(place => dee.get(place).body) == before
  })
}

test "an invisible character among others is kept, and doesn't part words" {
  with_server(() => {
    dee = hire("dee", "desk")
    (path, _, web) = file_live_story(dee)
    expect dee.post("{path}/sentences", `{"text":"Fire\u200bkills"}`).status() == 201
    shown = dee.get(web)
    expect shown.text_at("sentences.4.text") == "Fire\u{200b}kills"
    expect shown.int_at("sentences.4.words") == 1
  })
}
