// What becomes of the desk's words when the sentence beneath them is removed.
import json
import server/scenarios { kill, start }
import ./newsroom { file_reworded_story, hire, with_server }

with scenarios

test "a removed sentence's rewording becomes a conflict, which outlasts new sentences and a restart" {
  with_server(() => {
    (ann, dee) = (hire("ann", "reporter"), hire("dee", "desk"))
    (path, brief, web) = file_reworded_story(dee)
    (remover, place) = ([ann, dee][each(0..2)], [path, brief, web][each(0..3)])
    expect remover.delete("{place}/sentences/2?revision=1").status() == 204
    expect ann.get(brief).text_at("text") == "Fire kils three. Police are investigating."

    notice = json.object()
      .put("edition", "brief")
      .put("sentence", 2)
      .put("revision", 1)
      .put("rewording", "Quay Road shut.")
      .put("source", "Quay Road stays shut until Monday.")
      .finish()
      .replace("}", `,"corrected":null}`)
    for step in 0..3 {
      if step == 1 {
        added = ann.post("{path}/sentences", `{"text":"Quay Road reopens on Friday."}`)
        expect added.int_at("id") == 4
      } else if step == 2 {
        kill()
        start([])
      }

      expect ann.get(brief).json_at("conflicts") == "[{notice}]"
      expect ann.get("/conflicts").json_at("stories.0.conflicts") == "[{notice}]"
      expect ann.get(web).json_at("conflicts") == "[]"
    }
  })
}
