import server/scenarios { anonymous, kill, start }
import ./newsroom { hire, with_server }
import ./samples/fire_chief

with scenarios

test "a story is shared with the newsroom alone, and survives a crash" {
  with_server(() => {
    path = fire_chief.file(hire("ann", "reporter"))
    kill()
    start([])
    story = hire("bo", "reporter").get(path)
    expect story.text_at("title") == fire_chief.title and story.int_at("sentences.size") == 4
    expect story.json_at("sentences.2.needs") == "[2]"
    expect anonymous().get(path).status() == 401
  })
}

test "stories are listed newest first, a page at a time" {
  with_server(() => {
    ann = hire("ann", "reporter")
    _ = ann.post("/stories", `{"title":"Flood"}`)
    expect ann.patch(fire_chief.file(ann), `{"title":"Blaze"}`).status() == 204

    first = ann.get("/stories?limit=1")
    expect first.int_at("stories.size") == 1 and first.text_at("stories.0.title") == "Blaze"
    expect ann.get("/stories?from={first.text_at("next")}").text_at("stories.0.title") == "Flood"
  })
}

test "a story with a bad sentence isn't saved" {
  with_server(() => {
    ann = hire("ann", "reporter")
    for (sentence, status) in [
      (`{"text":" "}`, 400),
      (`{"text":"Two\nlines."}`, 400),
      (`{"text":"Fire.","priority":0}`, 400),
      (`{"text":"Fire.","needs":[2]}`, 409),
    ] {
      expect ann.post("/stories", `{"title":"Fire","sentences":[` + sentence + `]}`).status()
        == status
    }

    expect ann.get("/stories").int_at("stories.size") == 0
  })
}

test "only the desk deletes a story" {
  with_server(() => {
    (ann, dee) = (hire("ann", "reporter"), hire("dee", "desk"))
    path = fire_chief.file(ann)
    expect ann.delete(path).status() == 403
    expect dee.delete(path).status() == 204
    expect ann.get(path).status() == 404 and dee.delete(path).status() == 404
  })
}
