// Helpers for the scenes, which run the real server on a simulated network, disk and clock. The
// stories that they start from are in samples/.
import json
import server/scenarios { Reply, TestClient, anonymous, as_user }
import /src/main

pub fn with_server(scene: fn()) {
  scenarios.run(main.main, settings: ["ADMIN_NAME=chief", "ADMIN_PASSWORD=chief password"], scene)
}

pub fn log_in(name: Str) -> TestClient {
  as_user(name)
    .with_login(anonymous().post("/login", "name={name}&password={name}+password", :form))
}

// Has the admin add a member, and returns their id.
pub fn add_member(name: Str, role: Str) -> Text {
  body = json.object().put("name", name).put("password", "{name} password").put("role", role)
  log_in("chief").post("/members", body.finish()).text_at("id")
}

pub fn hire(name: Str, role: Str) -> TestClient {
  _ = add_member(name, role)
  log_in(name)
}

// `sentences` is a JSON list. Returns the story's path.
pub fn file_story(member: TestClient, title: Str, sentences: Str) -> Text {
  body = `{"title":` + json.encode(title) + `,"sentences":` + sentences + `}`
  "/stories/{member.post("/stories", body).text_at("id")}"
}

// The body of a request that changes a shared sentence's text.
pub fn correction(revision: Int, text: Str, replaces: Str? = none) -> Text {
  new_text_body(revision, text, "replaces", replaces)
}

// The body of a request that rewords a sentence in one edition.
pub fn rewording(revision: Int, text: Str, previous: Str? = none) -> Text {
  new_text_body(revision, text, "previous", previous)
}

fn new_text_body(revision: Int, text: Str, quotation_field: Str, quotation: Str?) -> Text {
  fields = json.object().put("revision", revision).put("text", text)
  quoted = quotation else return fields.finish()
  fields.put(quotation_field, quoted).finish()
}

// Returns the edition's path.
pub fn set_edition(desk: TestClient, story: Str, name: Str, word_limit: Int?) -> Text {
  path = "{story}/editions/{name}"
  expect desk.put(path, `{"word_limit":` + json.encode(word_limit) + `}`).status() == 204
  path
}

pub fn record_run(desk: TestClient, edition: Str, text: Str, title: Str) -> Reply {
  desk.post("{edition}/runs", json.object().put("title", title).put("text", text).finish())
}

// The code of a 409.
pub fn refusal_of(reply: Reply) -> Text {
  expect reply.status() == 409
  reply.text_at("error")
}

pub fn send_note(
  desk: TestClient,
  story: Str,
  edition: Str,
  sentence: Int,
  corrected: Str?,
) -> Reply {
  fields = json.object().put("edition", edition).put("sentence", sentence).put("note", "Page 2")
  desk.post("{story}/corrections", with_corrected(fields.finish(), corrected))
}

// Adds `corrected` to the end of a JSON object, even if it's null.
pub fn with_corrected(object: Str, corrected: Str?) -> Text {
  object.trim_suffix("}") + `,"corrected":` + json.encode(corrected) + `}`
}
