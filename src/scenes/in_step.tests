// The proofs stop at a Story's methods and the functions that read one. This sends random requests
// to the server, makes the same calls on a Story of its own, and compares all that can be read.
import json
import random { Rng }
import server/scenarios { Reply, TestClient, kill, start }
import /src/archive { Answer, Archive }
import /src/conflicts
import /src/edition
import /src/refusal { Refusal }
import /src/run { Approval, Run, Signature }
import /src/sentence { Draft, Edit }
import /src/story { Edition, Story }
import ./newsroom { correction, log_in, record_run, rewording, send_note, with_server }

with scenarios

const texts: List<Text> = ["Fire.", "Three died.", "Four people died."]
const names: List<Text> = ["brief", "print"]

// Expects the server to have accepted a request if the story does, or to refuse it in the same way.
fn expect_outcome(reply: Reply, status: Int, change: fn() fails Refusal) {
  change() catch refusal {
    expect reply.status() == refusal.to_error().status
    expect reply.text_at("message") == "{refusal.to_error()}"
    return
  }

  expect reply.status() == status
}

// Ids, revisions and editions are sometimes wrong, so that each kind of request is also refused.
fn send_change(desk: TestClient, path: Str, edit own: Story, edit rng: Rng) {
  (text, name) = (texts[rng.below(3)], names[rng.below(2)])
  (priority, required) = (1 + rng.below(3), rng.below(4) == 0)
  ids = own.sentences.map(sentence => sentence.id) + [own.last_id + 1]
  id = ids[rng.below(ids.size)]
  before = ids.get(rng.below(ids.size + 1))
  needs = ids.filter(_ => rng.below(6) == 0)
  latest = own.sentences.first_where(sentence => sentence.id == id)?.revision else 1
  revision = if rng.below(6) == 0 { latest - 1 } else { latest }
  edition_path = "{path}/editions/{name}"
  made_in = if own.editions.has(name) and rng.below(2) == 0 { some(name) } else { none }
  place = if made_in is none { copy path } else { edition_path }
  fields = json.object().put("priority", priority).put("required", required).put("needs", needs)
  current = edition.rewordings(own, name).first_where(listed => listed.sentence == id)?.text
  previous = [none, current, some(texts[rng.below(3)])][rng.below(3)]
  match rng.below(21) {
    0 => expect_outcome(
      desk.post("{place}/sentences", fields.put("text", text).put("before", before).finish()),
      201,
      () => {
        _ = own.add(Draft { text, priority, required, needs }, before)
      },
    )
    1 | 2 => expect_outcome(
      desk.patch("{place}/sentences/{id}", correction(revision, text)),
      200,
      () => own.apply(id, Edit { revision, text }, made_in),
    )
    3 => {
      replaces = texts[rng.below(3)]
      expect_outcome(
        desk.patch("{place}/sentences/{id}", correction(revision, text, replaces: replaces)),
        200,
        () => own.apply(id, Edit { revision, replaces, text }, made_in),
      )
    }
    4 => expect_outcome(
      desk.patch("{place}/sentences/{id}", fields.put("revision", revision).finish()),
      200,
      () => own.apply(id, Edit { revision, priority, required, needs }, made_in),
    )
    5 => expect_outcome(
      desk.put("{place}/sentences/{id}/position", json.object().put("before", before).finish()),
      204,
      () => own.move(id, before),
    )
    6 => expect_outcome(
      desk.delete("{place}/sentences/{id}?revision={revision}"),
      204,
      () => own.remove(id, revision),
    )
    7..=10 => expect_outcome(
      desk.put("{edition_path}/rewordings/{id}", rewording(revision, text, previous)),
      204,
      () => own.reword(name, id, revision, text, previous),
    )
    11 => {
      // The second may be a removed sentence's.
      any_id = [id, 1 + rng.below(own.last_id + 1)][rng.below(2)]
      query = if previous is some(quoted) { "?previous={quoted.percent_encode()}" } else { "" }
      expect_outcome(
        desk.delete("{edition_path}/rewordings/{any_id}{query}"),
        204,
        () => own.drop_desk_words(name, any_id, previous),
      )
    }
    12 => expect_outcome(desk.delete(edition_path), 204, () => own.remove_edition(name))
    13 => expect_outcome(
      desk.patch(path, json.object().put("title", text).finish()),
      204,
      () => own.retitle(text),
    )
    14..=16 =>
      expect_outcome(desk.put("{edition_path}/cuts/{id}", ""), 204, () => own.cut(name, id))
    17 => expect_outcome(desk.delete("{edition_path}/cuts/{id}"), 204, () => own.lift_cut(name, id))
    else => {
      word_limit = story.WordLimit.of(rng.below(8))
      expect_outcome(
        desk.put(edition_path, `{"word_limit":` + json.encode(word_limit) + `}`),
        204,
        () => own.set_edition(name, Edition { word_limit }),
      )
    }
  }
}

// Sends a run or a note, which is sometimes for the wrong text or title.
fn send_record(desk: TestClient, path: Str, own: Story, edit records: Archive, edit rng: Rng) {
  (name, is_right) = (names[rng.below(2)], rng.below(5) > 0)
  signature = Signature { by: "chief", at: Moment.epoch() }
  due = records.due_in("own", own)
  if due.get(rng.below(2 * due.size + 1)) is some(owed) {
    corrected = if is_right { owed.corrected } else { texts.get(rng.below(4)) }
    answer = Answer { edition: name, sentence: owed.sentence, corrected, note: "Page 2" }
    expect_outcome(
      send_note(desk, path, name, owed.sentence, corrected),
      204,
      () => records.add_note("own", own, answer, signature),
    )
  } else if own.editions.has(name) {
    text = if is_right and edition.view(own, name) is :fits(shown) { shown.text } else { "Fire." }
    title = if rng.below(5) > 0 { copy own.title } else { texts[rng.below(3)] }
    expect_outcome(record_run(desk, "{path}/editions/{name}", text, title), 201, () => {
      _ = records.add_run("own", Run(own, name, Approval { title, text }, signature))
    })
  }
}

fn expect_same_master(shown: Reply, own: Story) {
  expect shown.text_at("title") == own.title
  expect shown.int_at("sentences.size") == own.sentences.size
  expect shown.int_at("editions.size") == own.editions.size
  for at, sentence in own.sentences {
    expect shown.json_at("sentences.{at}")
      == json.object()
        .put("id", sentence.id)
        .put("revision", sentence.revision)
        .put("text", sentence.text)
        .put("priority", sentence.priority)
        .put("required", sentence.required)
        .put("needs", sentence.needs)
        .put("conflicts", sentence.conflicts.keys())
        .finish()
  }
}

fn expect_same_edition(shown: Reply, own: Story, name: Str) {
  expect shown.json_at("word_limit") == json.encode(own.edition(name).word_limit)
  expect shown.json_at("rewordings") == json.encode(edition.rewordings(own, name))
  expect shown.json_at("conflicts") == json.encode(conflicts.in_edition(own, name))
  expect shown.json_at("cuts") == json.encode(own.cuts(name))
  expect json.decode<edition.View>(shown.body) == edition.view(own, name)
}

fn expect_same_conflicts(listed: Reply, own: Story) {
  notices = own.editions.keys().flat_map(name => conflicts.in_edition(own, name))
  expect listed.int_at("stories.size") == min(notices.size, 1)
  if not notices.is_empty() {
    expect listed.json_at("stories.0.conflicts") == json.encode(notices)
  }
}

fn expect_same_corrections(listed: Reply, own: Story, records: Archive) {
  due = records.due_in("own", own)
  expect listed.int_at("stories.size") == min(due.size, 1)
  if not due.is_empty() {
    expect listed.json_at("stories.0.corrections") == json.encode(due)
  }
}

fn expect_same_runs(desk: TestClient, path: Str, own: Story, records: Archive) {
  for ((_, number), run) in records.runs.all().to_list() {
    shown = desk.get("{path}/runs/{number}")
    expect shown.text_at("title") == run.title and shown.text_at("text") == run.text
    expect shown.json_at("sentences") == json.encode(run.lines)
    expect shown.json_at("due") == json.encode(records.due_on("own", own, number, run))
    notes = records.notes.all().values().filter(note => note.runs.has(number))
    expect shown.int_at("notes.size") == notes.size
    for at, note in notes { expect shown.int_at("notes.{at}.sentence") == note.sentence }
  }
}

test "the server stays in step with a story, through refusals and restarts" (seed: u64) {
  set_time_limit(5m)
  with_server(() => {
    desk = log_in("chief")
    drafts = texts.map(text => Draft { text })
    filed =
      desk.post("/stories", json.object().put("title", "Fire").put("sentences", drafts).finish())
    path = "/stories/{filed.text_at("id")}"
    var own = Story("Fire", drafts), records = Archive(), rng = random.new(seed)
    for step in 1..=50 {
      send_change(desk, path, edit own, edit rng)
      send_record(desk, path, own, edit records, edit rng)
      if step % 25 == 0 {
        kill()
        start([])
        expect_same_runs(desk, path, own, records)
      }

      expect_same_master(desk.get(path), own)
      expect_same_conflicts(desk.get("/conflicts"), own)
      expect_same_corrections(desk.get("/corrections"), own, records)
      for name, _ in own.editions {
        expect_same_edition(desk.get("{path}/editions/{name}"), own, name)
      }
    }
  })
}
