// A story with a quotation that needs its speaker. Its sentences have 5, 4, 4 and 3 words.
import server/scenarios { TestClient }
import ../newsroom { file_story }

pub const title = "Fire chief speaks"
pub const lead = "A fire killed three people."

const sentences = `
  [
    {"text": "A fire killed three people.", "required": true},
    {"text": "Chief Ada Okoro spoke.", "priority": 7},
    {"text": "“It's out,” she said.", "priority": 2, "needs": [2]},
    {"text": "Roads stay shut.", "priority": 4}
  ]
  `

// Returns the story's path. It has no editions.
pub fn file(reporter: TestClient) -> Text { file_story(reporter, title, sentences) }
