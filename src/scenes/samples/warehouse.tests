// A story with a long lead, which its brief rewords. Its sentences have 9, 6 and 3 words.
import server/scenarios { TestClient }
import ../newsroom { file_story, record_run, rewording, set_edition }

pub const title = "Warehouse burns"
pub const lead = "A fire at a dockside warehouse killed three people."

const sentences = `
  [
    {"text": "A fire at a dockside warehouse killed three people.", "required": true},
    {"text": "Quay Road stays shut until Monday."},
    {"text": "Police are investigating."}
  ]
  `

// The brief rewords the first two sentences, with a typo in the lead. Returns the paths of the
// story, the brief and the web edition.
pub fn file_with_rewordings(desk: TestClient) -> (Text, Text, Text) {
  path = file_story(desk, title, sentences)
  (web, brief) = (set_edition(desk, path, "web", none), set_edition(desk, path, "brief", 10))
  expect desk.put("{brief}/rewordings/1", rewording(1, "Fire kils three.")).status() == 204
  expect desk.put("{brief}/rewordings/2", rewording(1, "Quay Road shut.")).status() == 204
  (path, brief, web)
}

// What `file_with_runs` runs.
pub const brief_text = "Fire kills three. Quay Road stays shut until Monday."
pub const web_text = "{lead} Quay Road stays shut until Monday. Police are investigating."

// The brief rewords the lead, and has no room for the third sentence. It's run 1, and the web
// edition is run 2. Returns the paths of the story, the brief and the web edition.
pub fn file_with_runs(desk: TestClient) -> (Text, Text, Text) {
  path = file_story(desk, title, sentences)
  (web, brief) = (set_edition(desk, path, "web", none), set_edition(desk, path, "brief", 9))
  expect desk.put("{brief}/rewordings/1", rewording(1, "Fire kills three.")).status() == 204
  expect record_run(desk, brief, brief_text, title).int_at("number") == 1
  expect record_run(desk, web, web_text, title).int_at("number") == 2
  (path, brief, web)
}
