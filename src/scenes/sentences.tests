import json
import tasks
import server/scenarios
import ./newsroom { correction, hire, refusal_of, rewording, set_edition, with_server }
import ./samples/dock_fire
import ./samples/fire_chief

with scenarios

test "a reporter adds, corrects, moves and removes sentences" {
  with_server(() => {
    ann = hire("ann", "reporter")
    path = fire_chief.file(ann)
    added = ann.post("{path}/sentences", `{"text":"Two are missing.","needs":[1],"before":2}`)
    expect added.status() == 201 and added.int_at("id") == 5
    expect ann.patch("{path}/sentences/5", correction(1, "One is missing.")).int_at("revision") == 2
    expect ann.put("{path}/sentences/1/position", "\{}").status() == 204
    expect refusal_of(ann.delete("{path}/sentences/2?revision=1")) == "still_needed"
    expect ann.delete("{path}/sentences/4?revision=1").status() == 204
    expect ann.patch("{path}/sentences/4", correction(1, "Gone.")).status() == 404

    story = ann.get(path)
    expect story.int_at("sentences.size") == 4 and story.int_at("sentences.3.id") == 1
    expect story.text_at("sentences.0.text") == "One is missing."
  })
}

test "when three reporters correct one sentence at once, one wins and the others are told" {
  with_server(() => {
    reporters = ["ann", "bo", "cy"].map(name => hire(name, "reporter"))
    path = fire_chief.file(reporters[0])
    statuses = simulate(only: [], () => tasks.map_index(3, i => {
      reporters[i].patch("{path}/sentences/1", correction(1, "Version {i}.")).status()
    }))

    expect statuses.sorted() == [200, 409, 409]
    winner = statuses.find(200) else panic("one was 200")
    expect reporters[0].get(path).text_at("sentences.0.text") == "Version {winner}."
  })
}

// Each change saves its whole story, so one that began from an old copy would undo the others.
test "changes to different parts of a story at once are all kept" {
  with_server(() => {
    (ann, bo, dee) = (hire("ann", "reporter"), hire("bo", "reporter"), hire("dee", "desk"))
    path = fire_chief.file(ann)
    web = set_edition(dee, path, "web", none)
    statuses = simulate(only: [], () => tasks.map_index(4, i => match i {
      0 => ann.patch("{path}/sentences/1", correction(1, "Four died.")).status()
      1 => bo.delete("{web}/sentences/3?revision=1").status()
      2 => dee.put("{web}/rewordings/2", rewording(1, "Okoro spoke.")).status()
      else => bo.post("{path}/sentences", `{"text":"Crews remain."}`).status()
    }))

    expect statuses == [200, 204, 204, 201]
    expect dee.get(web).text_at("text") == "Four died. Okoro spoke. Roads stay shut. Crews remain."
  })
}

test "when a removal races a correction, only one of them is accepted" {
  with_server(() => {
    (ann, bo) = (hire("ann", "reporter"), hire("bo", "reporter"))
    path = fire_chief.file(ann)
    statuses = simulate(
      only: [],
      () => tasks.all(
        () => ann.patch("{path}/sentences/4", correction(1, "Roads have reopened.")).status(),
        () => bo.delete("{path}/sentences/4?revision=1").status(),
      ),
    )

    if statuses.0 == 200 {
      expect statuses.1 == 409
        and ann.get(path).text_at("sentences.3.text") == "Roads have reopened."
    } else {
      expect statuses == (404, 204) and ann.get(path).int_at("sentences.size") == 3
    }
  })
}

test "a removal needs the latest revision, and then that no other sentence needs it" {
  with_server(() => {
    dee = hire("dee", "desk")
    (path, _, _) = dock_fire.file_with_editions(dee)
    expect dee.patch("{path}/sentences/4", `{"revision":1,"needs":[3,4]}`).status() == 200
    expect refusal_of(dee.delete("{path}/sentences/3?revision=9")) == "stale_revision"
    expect refusal_of(dee.delete("{path}/sentences/3?revision=1")) == "still_needed"
    expect dee.delete("{path}/sentences/4?revision=2").status() == 204
    expect dee.delete("{path}/sentences/3?revision=1").status() == 204
  })
}

test "sentences and titles are limited by their bytes, and text with no spaces is one word" {
  with_server(() => {
    dee = hire("dee", "desk")
    (path, _, web) = dock_fire.file_with_editions(dee)
    expect dee.post("{path}/sentences", json.object().put("text", "火".repeat(600)).finish())
        .status()
      == 201
    expect dee.get(web).int_at("words") == 20

    for (text, status) in [("火".repeat(666) + "ab", 201), ("火".repeat(667), 400)] {
      expect dee.post("{path}/sentences", json.object().put("text", text).finish()).status()
        == status
    }

    for (size, status) in [(500, 204), (501, 400)] {
      expect dee.patch(path, json.object().put("title", "a".repeat(size)).finish()).status()
        == status
    }
  })
}
