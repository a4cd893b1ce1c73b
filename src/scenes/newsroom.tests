// Helpers for the scenes, which run the real server on a simulated network, disk and clock.
import json
import server/scenarios { Reply, TestClient, anonymous, as_user }
import /src/main

pub fn with_server(scene: fn()) {
  scenarios.run(main.main, settings: ["ADMIN_NAME=chief", "ADMIN_PASSWORD=chief password"], scene)
}

pub fn log_in(name: Str) -> TestClient {
  as_user(name)
    .with_login(anonymous().post("/login", "name={name}&password={name}+password", :form))
}

// Has the admin add a member, and returns their id.
pub fn add_member(name: Str, role: Str) -> Text {
  body = json.object().put("name", name).put("password", "{name} password").put("role", role)
  log_in("chief").post("/members", body.finish()).text_at("id")
}

pub fn hire(name: Str, role: Str) -> TestClient {
  _ = add_member(name, role)
  log_in(name)
}

// Files a story whose sentences have 5, 4, 4 and 3 words, and returns its path.
pub fn file_story(reporter: TestClient) -> Text {
  story = `
    {"title": "Dock fire", "sentences": [
      {"text": "A fire killed three people.", "required": true},
      {"text": "Chief Ada Okoro spoke.", "priority": 7},
      {"text": "“It's out,” she said.", "priority": 2, "needs": [2]},
      {"text": "Roads stay shut.", "priority": 4}
    ]}
    `
  "/stories/{reporter.post("/stories", story).text_at("id")}"
}

// The body of a request that changes a shared sentence's text.
pub fn correction(revision: Int, text: Str, replaces: Str? = none) -> Text {
  new_text_body(revision, text, "replaces", replaces)
}

// The body of a request that rewords a sentence in one edition.
pub fn rewording(revision: Int, text: Str, previous: Str? = none) -> Text {
  new_text_body(revision, text, "previous", previous)
}

fn new_text_body(revision: Int, text: Str, quotation_field: Str, quotation: Str?) -> Text {
  fields = json.object().put("revision", revision).put("text", text)
  quoted = quotation else return fields.finish()
  fields.put(quotation_field, quoted).finish()
}

// Returns the edition's path.
pub fn set_edition(desk: TestClient, story: Str, name: Str, word_limit: Int?) -> Text {
  path = "{story}/editions/{name}"
  expect desk.put(path, `{"word_limit":` + json.encode(word_limit) + `}`).status() == 204
  path
}

pub const with_updates =
  "A fire killed three people. Follow our live updates below. Police are investigating."

pub const with_road = "A fire killed three people. Quay Road stays shut until Monday."

// Returns the paths of the story, its print edition, which has no room for sentence 3, and its web
// edition, which is made first.
pub fn file_live_story(desk: TestClient) -> (Text, Text, Text) {
  story = `
    {"title": "Dock fire", "sentences": [
      {"text": "A fire killed three people.", "required": true},
      {"text": "Follow our live updates below.", "priority": 2},
      {"text": "Quay Road stays shut until Monday.", "priority": 5},
      {"text": "Police are investigating.", "priority": 7}
    ]}
    `
  path = "/stories/{desk.post("/stories", story).text_at("id")}"
  web = set_edition(desk, path, "web", none)
  (path, set_edition(desk, path, "print", 13), web)
}

pub const lead = "A fire at a dockside warehouse killed three people."

fn file_dockside_story(desk: TestClient) -> Text {
  story = `
    {"title": "Dock fire", "sentences": [
      {"text": "A fire at a dockside warehouse killed three people.", "required": true},
      {"text": "Quay Road stays shut until Monday."},
      {"text": "Police are investigating."}
    ]}
    `
  "/stories/{desk.post("/stories", story).text_at("id")}"
}

// Files a story whose brief has reworded the first two of its three sentences, with a typo in the
// lead. Returns the paths of the story, the brief and the full edition.
pub fn file_reworded_story(desk: TestClient) -> (Text, Text, Text) {
  path = file_dockside_story(desk)
  (web, brief) = (set_edition(desk, path, "web", none), set_edition(desk, path, "brief", 10))
  expect desk.put("{brief}/rewordings/1", rewording(1, "Fire kils three.")).status() == 204
  expect desk.put("{brief}/rewordings/2", rewording(1, "Quay Road shut.")).status() == 204
  (path, brief, web)
}

pub const brief_text = "Fire kills three. Quay Road stays shut until Monday."
pub const web_text = "{lead} Quay Road stays shut until Monday. Police are investigating."

pub fn record_run(desk: TestClient, edition: Str, text: Str, title: Str = "Dock fire") -> Reply {
  desk.post("{edition}/runs", json.object().put("title", title).put("text", text).finish())
}

// Files a story whose brief has reworded the lead, and has no room for the third sentence. The
// brief is run 1, and the full edition is run 2. Returns the same paths as `file_reworded_story`.
pub fn file_run_story(desk: TestClient) -> (Text, Text, Text) {
  path = file_dockside_story(desk)
  (web, brief) = (set_edition(desk, path, "web", none), set_edition(desk, path, "brief", 9))
  expect desk.put("{brief}/rewordings/1", rewording(1, "Fire kills three.")).status() == 204
  expect record_run(desk, brief, brief_text).int_at("number") == 1
  expect record_run(desk, web, web_text).int_at("number") == 2
  (path, brief, web)
}

// The code of a 409.
pub fn refusal_of(reply: Reply) -> Text {
  expect reply.status() == 409
  reply.text_at("error")
}

pub fn send_note(
  desk: TestClient,
  story: Str,
  edition: Str,
  sentence: Int,
  corrected: Str?,
) -> Reply {
  fields = json.object().put("edition", edition).put("sentence", sentence).put("note", "Page 2")
  desk.post("{story}/corrections", with_corrected(fields.finish(), corrected))
}

// Adds `corrected` to the end of a JSON object, even if it's null.
pub fn with_corrected(object: Str, corrected: Str?) -> Text {
  object.trim_suffix("}") + `,"corrected":` + json.encode(corrected) + `}`
}
