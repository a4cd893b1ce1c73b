// A story with a line about live updates, which the desk may not want in print. Its sentences have
// 5, 5, 6 and 3 words.
import server/scenarios { TestClient }
import ../newsroom { file_story, set_edition }

pub const title = "Dock fire"

const sentences = `
  [
    {"text": "A fire killed three people.", "required": true},
    {"text": "Follow our live updates below.", "priority": 2},
    {"text": "Quay Road stays shut until Monday.", "priority": 5},
    {"text": "Police are investigating.", "priority": 7}
  ]
  `

// What print says at first, and once sentence 2 is cut from it.
pub const print_text =
  "A fire killed three people. Follow our live updates below. Police are investigating."

pub const cut_print_text = "A fire killed three people. Quay Road stays shut until Monday."

// Returns the paths of the story, its print edition, which has no room for sentence 3, and its web
// edition, which is made first.
pub fn file_with_editions(desk: TestClient) -> (Text, Text, Text) {
  path = file_story(desk, title, sentences)
  web = set_edition(desk, path, "web", none)
  (path, set_edition(desk, path, "print", 13), web)
}
