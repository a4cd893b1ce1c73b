// Runs the built server with the largest story that it allows, whose dependencies are the slowest
// to trim, and kills it. Tests of behavior, races and failures are in src/scenes/.
import exec
import json { Json }
import settings
import web

data Login is Json { name: Text, password: Text }
data Session is Json { token: Text }
data Draft is Json { text: Text, needs: List<Int> }
data NewStory is Json { title: Text, sentences: List<Draft> }
data Filed is Json { id: Text }
data Notice is Json { sentence: Int }
data Edition is Json { status: Text, words: Int, text: Text, conflicts: List<Notice> }

const login = Login { name: "chief", password: "a long password" }

// Starts the server, and waits until it says that it's ready.
fn start() -> exec.Child {
  program = settings.program("PROGRAM") else panic("PROGRAM isn't set")
  options = exec.Start {
    output: :pipe,
    error: :inherit,
    overrides: exec.any_environment(),
    env: [
      exec.Variable { name: "ADMIN_NAME", value: login.name },
      exec.Variable { name: "ADMIN_PASSWORD", value: login.password },
    ],
  }

  :started(server) = exec.start(program, options) else panic("the server didn't start")
  if Exec.stream(server, :output)?.next() is none { panic("the server didn't start") }
  server
}

// 1,000 words in 2,000 bytes.
fn longest_sentence(letter: Str) -> Text { "{letter} ".repeat(999) + "{letter}." }

// Each sentence needs the next 20, around a ring, so they all stay or go together.
fn largest_story() -> NewStory {
  sentences = List.filled_by(1_000, at => Draft {
    text: longest_sentence("a"),
    needs: List.filled_by(20, step => (at + step + 1) % 1_000 + 1),
  })

  NewStory { title: "Everything", sentences }
}

fn send(api: web.Client, method: Str, path: Url, body: Str) {
  _ = api.request(path, web.Request { method, body: :bytes("application/json", body) })
}

fn new_words(letter: Str) -> Text {
  json.object().put("revision", 1).put("text", longest_sentence(letter)).finish()
}

fn main() {
  url = settings.url("URL") else panic("URL isn't set")
  var api = web.Client { site: web.site(url) }, server = start()
  token = api.post_json<Session>("/login", json.encode(login)).token
  api.auth = web.bearer_from_secret(copy token, url)

  id = api.post_json<Filed>("/stories", json.encode(largest_story())).id
  send(api, "PUT", "/stories/{id}/editions/exact", `{"word_limit":1000000}`)
  send(api, "PUT", "/stories/{id}/editions/short", `{"word_limit":999999}`)
  send(api, "PUT", "/stories/{id}/editions/exact/rewordings/1", new_words("b"))
  send(api, "PATCH", "/stories/{id}/editions/short/sentences/1", new_words("c"))

  _ = exec.stop(server, :kill, 0s)
  server = start()

  exact = api.get_json<Edition>("/stories/{id}/editions/exact")
  if exact.status != "fits" or exact.words != 1_000_000 { panic("the story should just fit") }
  if not exact.text.starts_with(longest_sentence("c")) { panic("the correction is lost") }
  if exact.conflicts != [Notice { sentence: 1 }] { panic("the conflict is lost") }
  if api.get_json<Edition>("/stories/{id}/editions/short").text != "" {
    panic("a sentence is shown without those that it needs")
  }

  if exec.stop(server, :term, 10s) is not :exited(0) { panic("the server didn't stop cleanly") }
}
