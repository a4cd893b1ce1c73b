import tasks
import server/scenarios
import ./newsroom { correction, file_story, hire, with_server }

with scenarios

test "a reporter adds, corrects, moves and removes sentences" {
  with_server(() => {
    ann = hire("ann", "reporter")
    path = file_story(ann)
    added = ann.post("{path}/sentences", `{"text":"Two are missing.","needs":[1],"before":2}`)
    expect added.status() == 201 and added.int_at("id") == 5
    expect ann.patch("{path}/sentences/5", correction(1, "One is missing.")).int_at("revision") == 2
    expect ann.put("{path}/sentences/1/position", "\{}").status() == 204
    expect ann.delete("{path}/sentences/2?revision=1").text_at("error") == "still_needed"
    expect ann.delete("{path}/sentences/4?revision=1").status() == 204
    expect ann.patch("{path}/sentences/4", correction(1, "Gone.")).status() == 404

    story = ann.get(path)
    expect story.int_at("sentences.size") == 4 and story.int_at("sentences.3.id") == 1
    expect story.text_at("sentences.0.text") == "One is missing."
  })
}

test "when three reporters correct one sentence at once, one wins and the others are told" {
  with_server(() => {
    reporters = ["ann", "bo", "cy"].map(name => hire(name, "reporter"))
    path = file_story(reporters[0])
    statuses = simulate(only: [], () => tasks.map_index(3, i => {
      reporters[i].patch("{path}/sentences/1", correction(1, "Version {i}.")).status()
    }))

    expect statuses.sorted() == [200, 409, 409]
    winner = statuses.find(200) else panic("one was 200")
    expect reporters[0].get(path).text_at("sentences.0.text") == "Version {winner}."
  })
}
