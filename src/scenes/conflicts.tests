import json
import server/scenarios { TestClient }
import ./newsroom { correction, hire, rewording, set_edition, with_server }
import ./samples/dock_fire
import ./samples/fire_chief

with scenarios

// Returns the path of a brief whose rewording of the lead is in conflict.
fn brief_in_conflict(dee: TestClient, word_limit: Int = 5) -> Text {
  path = fire_chief.file(dee)
  brief = set_edition(dee, path, "brief", word_limit)
  _ = dee.put("{brief}/rewordings/1", rewording(1, "Fire kills three."))
  expect dee.get(brief).json_at("conflicts") == "[]"
  corrected = dee.patch("{path}/sentences/1", correction(1, "A fire killed four people."))
  expect corrected.json_at("conflicts") == `["brief"]`
  brief
}

test "a conflict is shown in its edition, even one that's too long, and in the desk's list" {
  with_server(() => {
    dee = hire("dee", "desk")
    brief = brief_in_conflict(dee, each(5, 3))
    notice = json.object()
      .put("edition", "brief")
      .put("sentence", 1)
      .put("revision", 2)
      .put("rewording", "Fire kills three.")
      .put("source", "A fire killed three people.")
      .put("corrected", "A fire killed four people.")
      .finish()
    expect dee.get(brief).json_at("conflicts") == "[{notice}]"
    expect dee.get("/conflicts").json_at("stories.0.conflicts") == "[{notice}]"
  })
}

test "the desk settles a conflict by rewording again, or by taking the shared sentence" {
  with_server(() => {
    dee = hire("dee", "desk")
    (earlier, later) = (brief_in_conflict(dee), brief_in_conflict(dee))
    first_page = dee.get("/conflicts?limit=1")
    second_page = dee.get("/conflicts?from={first_page.text_at("next")}")
    expect later.contains(first_page.text_at("stories.0.id"))
    expect earlier.contains(second_page.text_at("stories.0.id"))

    expect dee.put("{earlier}/rewordings/1", rewording(2, "Fire kills four.")).status() == 204
    expect dee.delete("{later}/rewordings/1").status() == 204
    expect dee.get(earlier).text_at("text") == "Fire kills four."
    expect dee.get(later).text_at("text") == "A fire killed four people."
    expect dee.get("/conflicts").json_at("stories") == "[]"
  })
}

test "a sentence that's trimmed out still raises a conflict, which outlasts its removal" {
  with_server(() => {
    dee = hire("dee", "desk")
    path = fire_chief.file(dee)
    brief = set_edition(dee, path, "brief", 5)
    _ = dee.put("{brief}/rewordings/4", rewording(1, "Roads shut."))
    _ = dee.patch("{path}/sentences/4", correction(1, "Roads have reopened."))
    expect dee.get(brief).json_at("omitted") == "[2,3,4]"
    expect dee.get(brief).int_at("conflicts.0.sentence") == 4

    _ = dee.delete("{path}/sentences/4?revision=2")
    listed = dee.get("/conflicts")
    expect listed.int_at("stories.0.conflicts.size") == 1
    expect listed.text_at("stories.0.conflicts.0.source") == "Roads stay shut."
  })
}

test "a story's conflicts are listed by edition, oldest first, whenever they were raised" {
  with_server(() => {
    dee = hire("dee", "desk")
    (path, print, web) = dock_fire.file_with_editions(dee)
    for (edition, id) in [(print, 3), (print, 1), (web, 4), (web, 2)] {
      expect dee.put("{edition}/rewordings/{id}", rewording(1, "Reworded.")).status() == 204
    }

    expect dee.delete("{path}/sentences/2?revision=1").status() == 204
    for id in [1, 3, 4] {
      expect dee.patch("{path}/sentences/{id}", correction(1, "Corrected.")).status() == 200
    }

    _ = set_edition(dee, path, "web", 50)
    listed = dee.get("/conflicts")
    expect listed.int_at("stories.0.conflicts.size") == 4
    for at, (name, id) in [("web", 4), ("web", 2), ("print", 1), ("print", 3)] {
      expect listed.text_at("stories.0.conflicts.{at}.edition") == name
      expect listed.int_at("stories.0.conflicts.{at}.sentence") == id
    }
  })
}
