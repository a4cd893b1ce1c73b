// Runs the built server with the largest story that it allows, whose dependencies are the slowest
// to trim, cuts from it, records as many runs of it as it allows, and kills it. Tests of behavior,
// races and failures are in src/scenes/.
import exec
import json { Json }
import settings
import web

data Login is Json { name: Text, password: Text }
data Session is Json { token: Text }
data Draft is Json { text: Text, needs: List<Int> }
data NewStory is Json { title: Text, sentences: List<Draft> }
data Filed is Json { id: Text }
data Notice is Json { sentence: Int }

data Edition is Json {
  status: Text,
  words: Int,
  text: Text,
  conflicts: List<Notice>,
  cuts: List<Int>,
}

data Due is Json { run: Int }
data Owing is Json { corrections: List<Due> }
data Corrections is Json { stories: List<Owing> }
data Note is Json { note: Text }
data Run is Json { text: Text, notes: List<Note> }

const login = Login { name: "chief", password: "a long password" }

// Starts the server, and waits until it says that it's ready.
fn start() -> exec.Child {
  program = settings.program("PROGRAM") else panic("PROGRAM isn't set")
  options = exec.Start {
    output: :pipe,
    error: :inherit,
    overrides: exec.any_environment(),
    env: [
      exec.Variable { name: "ADMIN_NAME", value: login.name },
      exec.Variable { name: "ADMIN_PASSWORD", value: login.password },
    ],
  }

  :started(server) = exec.start(program, options) else panic("the server didn't start")
  if Exec.stream(server, :output)?.next() is none { panic("the server didn't start") }
  server
}

// 1,000 words in 2,000 bytes.
fn longest_sentence(letter: Str) -> Text { "{letter} ".repeat(999) + "{letter}." }

// Each sentence needs the next 20, around a ring, so they all stay or go together.
fn largest_story() -> NewStory {
  sentences = List.filled_by(1_000, at => Draft {
    text: longest_sentence("a"),
    needs: List.filled_by(20, step => (at + step + 1) % 1_000 + 1),
  })

  NewStory { title: "Everything", sentences }
}

fn send(api: web.Client, method: Str, path: Url, body: Str) {
  _ = api.request(path, web.Request { method, body: :bytes("application/json", body) })
}

fn new_words(letter: Str) -> Text {
  json.object().put("revision", 1).put("text", longest_sentence(letter)).finish()
}

// Returns the text that ran.
fn record_most_runs(api: web.Client, id: Str) -> Text {
  send(api, "PUT", "/stories/{id}/editions/full", `{"word_limit":null}`)
  text = api.get_json<Edition>("/stories/{id}/editions/full").text

  // This is the longest way to write it.
  escaped = text.replace("a", `\u0061`).replace(" ", `\u0020`).replace(".", `\u002e`)
  body = `{"title":"Everything","text":"` + escaped + `"}`
  for _ in 0..5 { send(api, "POST", "/stories/{id}/editions/full/runs", body) }
  sixth = web.Request { method: "POST", body: :bytes("application/json", body) }
  refused = api.send("/stories/{id}/editions/full/runs", sixth)
  if not (refused is :response(reply)
      and reply.status == 409
      and reply.body.contains("too_many_runs")) {
    panic("a sixth run should be too many")
  }

  text
}

fn answer_all_runs(api: web.Client, id: Str, ran: Str) {
  owing = api.get_json<Corrections>("/corrections").stories
  if owing != [Owing { corrections: List.filled_by(5, at => Due { run: at + 1 }) }] {
    panic("the correction should be due on all five runs")
  }

  note = json.object()
    .put("edition", "full")
    .put("sentence", 1)
    .put("corrected", longest_sentence("c"))
    .put("note", "Page 2")
  send(api, "POST", "/stories/{id}/corrections", note.finish())
  if not api.get_json<Corrections>("/corrections").stories.is_empty() { panic("it's still due") }
  for number in 1..=5 {
    run = api.get_json<Run>("/stories/{id}/runs/{number}")
    if run != Run { text: ran, notes: [Note { note: "Page 2" }] } { panic("run {number} is wrong") }
  }
}

fn main() {
  url = settings.url("URL") else panic("URL isn't set")
  var api = web.Client { site: web.site(url) }, server = start()
  token = api.post_json<Session>("/login", json.encode(login)).token
  api.auth = web.bearer_from_secret(copy token, url)

  id = api.post_json<Filed>("/stories", json.encode(largest_story())).id
  send(api, "PUT", "/stories/{id}/editions/exact", `{"word_limit":1000000}`)
  send(api, "PUT", "/stories/{id}/editions/short", `{"word_limit":999999}`)
  send(api, "PUT", "/stories/{id}/editions/exact/rewordings/1", new_words("b"))
  send(api, "PUT", "/stories/{id}/editions/cut", `{"word_limit":null}`)
  _ = api.request("/stories/{id}/editions/cut/cuts/1", web.Request { method: "PUT" })
  ran = record_most_runs(api, id)
  send(api, "PATCH", "/stories/{id}/editions/short/sentences/1", new_words("c"))

  _ = exec.stop(server, :kill, 0s)
  server = start()

  exact = api.get_json<Edition>("/stories/{id}/editions/exact")
  if exact.status != "fits" or exact.words != 1_000_000 { panic("the story should just fit") }
  if not exact.text.starts_with(longest_sentence("c")) { panic("the correction is lost") }
  if exact.conflicts != [Notice { sentence: 1 }] { panic("the conflict is lost") }
  if api.get_json<Edition>("/stories/{id}/editions/short").text != "" {
    panic("a sentence is shown without those that it needs")
  }

  cut = api.get_json<Edition>("/stories/{id}/editions/cut")
  if cut.cuts != [1] or cut.text != "" { panic("the cut should take the whole ring with it") }
  _ = api.request("/stories/{id}/editions/cut/cuts/1", web.Request { method: "DELETE" })
  if api.get_json<Edition>("/stories/{id}/editions/cut").text != exact.text {
    panic("lifting the cut should bring the whole story back")
  }

  answer_all_runs(api, id, ran)
  if exec.stop(server, :term, 10s) is not :exited(0) { panic("the server didn't stop cleanly") }
}
