// Text that a reader would see nothing of.
import json
import server/scenarios
import /src/main
import ./newsroom {
  correction, hire, log_in, record_run, rewording, send_note, with_corrected, with_server,
}
import ./samples/dock_fire

with scenarios

const blank = "\u{200b}"

test "invisible text is refused as a sentence, a rewording, a title or a note" {
  with_server(() => {
    dee = hire("dee", "desk")
    (path, print, _) = dock_fire.file_with_editions(dee)
    expect record_run(dee, print, dock_fire.print_text, dock_fire.title).status() == 201
    expect dee.patch("{path}/sentences/4", correction(1, "It's over.")).status() == 200
    places = ["/stories", path, print, "{path}/runs/1"]
    before = places.map(place => dee.get(place).body)

    for text in [blank, "\u{feff} \u{ad}"] {
      sentence = json.object().put("text", text).finish()
      title = json.object().put("title", text).finish()
      note = json.object().put("edition", "print").put("sentence", 4).put("note", text).finish()
      expect dee.post("/stories", `{"title":"Fire","sentences":[` + sentence + `]}`).status() == 400
      for place in [path, print] {
        expect dee.post("{place}/sentences", sentence).status() == 400
        expect dee.patch("{place}/sentences/1", correction(1, text)).status() == 400
      }

      expect dee.put("{print}/rewordings/1", rewording(1, text)).status() == 400
      expect dee.post("/stories", title).status() == 400 and dee.patch(path, title).status() == 400
      expect dee.post("{path}/corrections", with_corrected(note, "It's over.")).status() == 400
    }

    expect places.map(place => dee.get(place).body) == before
  })
}

test "an invisible character among others is kept, and doesn't part words" {
  with_server(() => {
    dee = hire("dee", "desk")
    (path, _, web) = dock_fire.file_with_editions(dee)
    expect dee.post("{path}/sentences", `{"text":"Fire\u200bkills"}`).status() == 201
    shown = dee.get(web)
    expect shown.text_at("sentences.4.text") == "Fire\u{200b}kills"
    expect shown.int_at("sentences.4.words") == 1
  })
}

// The store's log as commit 62fc8a2 wrote it, with the dock fire story. Its title, sentence 1
// and web's rewording of 2 are each `blank`. So are a line of run 1, which is print's, and a note
// on run 2, which is web's. Print has a conflict on 1, whose words are U+FEFF.
const saved_blanks: [u8] = embed "saved_blanks.bin"

test "a story that was saved with blank text still opens, and that can be quoted and corrected" {
  settings = ["ADMIN_NAME=chief", "ADMIN_PASSWORD=chief password"]
  scenarios.run(main.main, settings: settings, files: [("data/state.1", saved_blanks)], () => {
    desk = log_in("chief")
    path = "/stories/{desk.get("/stories").text_at("stories.0.id")}"
    (print, web) = ("{path}/editions/print", "{path}/editions/web")
    text = "{blank} {blank} Quay Road stays shut until Monday. Police are investigating."
    shown = desk.get(web)
    expect shown.text_at("text") == text and shown.text_at("title") == blank
    expect shown.int_at("words") == 11
    expect desk.get("{path}/runs/1").text_at("sentences.0.text") == blank
    expect desk.get("{path}/runs/2").text_at("notes.0.note") == blank
    expect record_run(desk, web, text, blank).int_at("number") == 3
    expect desk.patch("{path}/sentences/1", `{"revision":2,"priority":1}`).status() == 200
    expect desk.put("{web}/rewordings/2", rewording(1, blank)).status() == 400

    four = "A fire killed four people."
    expect desk.patch("{path}/sentences/1", correction(3, four, replaces: blank)).status() == 200
    expect desk.put("{web}/rewordings/2", rewording(1, "More online.", previous: blank)).status()
      == 204
    expect desk.delete("{print}/rewordings/1?previous=%EF%BB%BF").status() == 204
    expect desk.patch(path, `{"title":"Dock fire"}`).status() == 204
    expect send_note(desk, path, "web", 1, four).status() == 204
    expect desk.get(web).text_at("text").starts_with("{four} More online. Quay Road")
  })
}
