// Compares a story and its editions with a plain model of SPEC.md, over long random histories. The
// model has no conflicts of its own: it notes when each thing happened, and compares the times.
import random { Rng }
import ./archive { Archive }
import ./conflicts
import ./edition { Rewording }
import ./run { Approval, Run, Signature }
import ./sentence { Draft, Edit }
import ./story { Edition, Story }

data Shared {
  id: Int,
  text: Text,
  corrected_at: Int,
  priority: Int,
  required: Bool,
  needs: List<Int>,
}

data DeskWords { edition: Text, id: Int, text: Text, source: Text, written_at: Int }

// A run has the master's text and the edition's for each of its sentences, and all of its notes.
data Printed { id: Int, text: Text, master: Text }
data Pressing { edition: Text, lines: List<Printed>, notes: List<(Int, Text?)> = [] }

data Model {
  master: List<Shared> = [],
  desk_words: List<DeskWords> = [],
  limits: Map<Text, Int> = Map(),
  cuts: List<(Text, Int)> = [],           // By edition and sentence.
  last_revisions: Map<Int, Int> = Map(),  // Of the sentences that have been removed.
  runs: List<Pressing> = [],
}

fn Model.desk_words_for(self, name: Str, id: Int) -> DeskWords? {
  @desk_words.first_where(written => written.edition == name and written.id == id)
}

fn Model.current(self, name: Str, one: Shared) -> Text? {
  written = try @desk_words_for(name, one.id)
  if written.written_at > one.corrected_at { some(written.text) } else { none }
}

fn Model.wording(self, name: Str, one: Shared) -> Text { @current(name, one) else one.text }

fn Model.text(self, name: Str, ids: Set<Int>) -> Text {
  @master.filter(one => ids.has(one.id)).map(one => @wording(name, one)).join(" ")
}

fn Model.with_needs(self, take ids: Set<Int>) -> Set<Int> {
  for _ in @master {
    for one in @master {
      if ids.has(one.id) { ids.extend(one.needs) }
    }
  }

  ids
}

// Returns the edition's text, or the length of its required sentences.
fn Model.printed(self, name: Str) -> Text {
  text = @text(name, @kept(name))
  if text.words().count() > @limits[name] { "too long at {text.words().count()}" } else { text }
}

fn Model.required(self) -> Set<Int> {
  @with_needs(Set.of(@master.filter(one => one.required).map(one => one.id)))
}

fn Model.cuts_in(self, name: Str) -> List<Int> {
  @master.map(one => one.id).filter(id => @cuts.any(cut => cut.0 == name and cut.1 == id))
}

// These are just the required sentences if they're too long.
fn Model.kept(self, name: Str) -> Set<Int> {
  barred = Set.of(@cuts_in(name)).difference(@required())
  var ids = @required()
  for one in @master.sorted_by(each_one => each_one.priority) {
    more = @with_needs(ids.union(Set.of([one.id])))
    if not more.has_any(barred) and @text(name, more).words().count() <= @limits[name] {
      ids = more
    }
  }

  ids
}

fn Model.conflicts(self, name: Str) -> List<Text> {
  corrected = @master.filter_map(one => {
    written = try @desk_words_for(name, one.id)
    if written.written_at > one.corrected_at { return none }
    "{one.id}: {written.text} / {written.source} / {one.text}"
  })

  corrected + @last_revisions.keys().sorted().filter_map(id => {
    written = try @desk_words_for(name, id)
    "{id}: {written.text} / {written.source} / removed at {@last_revisions[id]}"
  })
}

// An edit that's accepted leaves the master with this text.
type Answer = accepted(Text) | refused(code: Text)

fn Model.answer(self, one: Shared, change: Edit, made_in: Str?) -> Answer {
  if change.replaces is not none and change.replaces != one.text { return :refused("wrong_source") }
  typed = change.text else return :accepted(one.text)
  written =
    @desk_words_for(made_in else return :accepted(typed), one.id) else return :accepted(typed)
  if written.written_at < one.corrected_at { return :accepted(typed) }
  if typed == written.text { return :accepted(one.text) }
  if change.replaces is none or typed == one.text { :refused("reworded") } else { :accepted(typed) }
}

// Whether a request that quotes this may replace or delete what the desk has written.
fn Model.is_quoted(self, name: Str, id: Int, previous: Text?) -> Bool {
  if previous is not none { return previous == @desk_words_for(name, id)?.text }
  @current(name, @master.first_where(one => one.id == id) else return true) is none
}

// Few enough that corrections often repeat or restore a text.
const texts: List<Text> = [
  "Fire.",
  "Three died.",
  "Four people died.",
  "Crews fought it all night.",
]

const names: List<Text> = ["brief", "print"]

// No quotation, the right one, or one that's probably wrong.
fn some_quotation(written: DeskWords?, edit rng: Rng) -> Text? {
  [none, written?.text, written?.text, some(texts[rng.below(4)])][rng.below(4)]
}

fn take_step(edit real: Story, edit model: Model, edit rng: Rng, now: Int) {
  (text, name) = (texts[rng.below(4)], names[rng.below(2)])
  (priority, required) = (1 + rng.below(3), rng.below(6) == 0)
  needs = model.master.filter(_ => rng.below(5) == 0).map(one => one.id)
  if model.master.size < 2 + rng.below(6) {
    at = rng.below(model.master.size + 1)
    id = real.add(Draft { text, priority, required, needs }, model.master.get(at)?.id)
    model.master.insert(at, Shared { id, text, corrected_at: now, priority, required, needs })
    return
  }

  at = rng.below(model.master.size)
  (id, revision) = (model.master[at].id, real.sentences[at].revision)
  match rng.below(15) {
    0..=2 => {
      shared = model.master[at]
      made_in = if model.limits.has(name) and rng.below(2) == 0 { some(name) } else { none }
      replaces = [none, none, some(shared.text), some(texts[rng.below(4)])][rng.below(4)]
      change = Edit { revision, replaces, text }
      match model.answer(shared, change, made_in) {
        :refused(code) =>
          expect real.apply(id, change, made_in) fails refusal and refusal.to_error().code == code
        :accepted(shared_text) => {
          real.apply(id, change, made_in)
          if shared_text != shared.text {
            model.master[at] = Shared { ..shared, text: shared_text, corrected_at: now }
          }
        }
      }
    }
    3 => {
      real.apply(id, Edit { revision, priority, required, needs })
      model.master[at] = Shared { ..model.master[at], priority, required, needs }
    }
    4..=6 if model.limits.has(name) => {
      previous = some_quotation(model.desk_words_for(name, id), edit rng)
      if not model.is_quoted(name, id, previous) and model.current(name, model.master[at]) != text {
        expect real.reword(name, id, revision, text, previous) fails :rewording_changed
        return
      }

      real.reword(name, id, revision, text, previous)
      model.desk_words.retain(written => written.edition != name or written.id != id)
      model.desk_words.push(DeskWords {
        edition: name,
        id,
        text,
        source: model.master[at].text,
        written_at: now,
      })
    }
    7 if not model.desk_words.is_empty() => {
      which = rng.below(model.desk_words.size)
      written = model.desk_words[which]
      previous = some_quotation(written, edit rng)
      if model.is_quoted(written.edition, written.id, previous) {
        real.drop_desk_words(written.edition, written.id, previous)
        _ = model.desk_words.remove(which)
      } else {
        expect real.drop_desk_words(written.edition, written.id, previous) fails :rewording_changed
      }
    }
    8 if model.master.any(one => one.id != id and one.needs.has(id)) => {
      expect real.remove(id, revision) fails :still_needed(_)
    }
    8 => {
      real.remove(id, revision)
      _ = model.master.remove(at)
      model.last_revisions[id] = revision
      model.cuts.retain(cut => cut.1 != id)
    }
    9 => {
      real.move(id, none)
      moved = model.master.remove(at)
      model.master.push(moved)
    }
    10 if model.limits.has(name) and rng.below(3) == 0 => {
      real.remove_edition(name)
      _ = model.limits.swap_remove(name)
      model.desk_words.retain(written => written.edition != name)
      model.cuts.retain(cut => cut.0 != name)
    }
    11 | 12 if model.limits.has(name) => {
      if model.required().has(id) {
        expect real.cut(name, id) fails :required
      } else {
        real.cut(name, id)
        model.cuts.push_unique((name, id))
      }
    }
    13 if not model.cuts.is_empty() => {
      lifted = model.cuts.remove(rng.below(model.cuts.size))
      real.lift_cut(lifted.0, lifted.1)
    }
    else => {
      model.limits[name] = 1 + rng.below(16)
      real.set_edition(name, Edition { word_limit: model.limits[name] })
    }
  }
}

test "editions and conflicts agree with the model after every step" (seed: u64) {
  var rng = random.new(seed), real = Story("Fire", []), model = Model {}
  for now in 0..100 {
    take_step(edit real, edit model, edit rng, now)
    for name, _ in model.limits {
      printed = match edition.view(real, name) {
        :fits(fitted) => fitted.text
        :too_long(report) => "too long at {report.required_words}"
      }

      expect printed == model.printed(name) and real.cuts(name) == model.cuts_in(name)
      expect edition.rewordings(real, name) == model.master.filter_map(one => Rewording {
        sentence: one.id,
        text: try model.current(name, one),
      })

      expect model.conflicts(name) == conflicts.in_edition(real, name).map(notice => {
        fate = notice.corrected else "removed at {notice.revision}"
        "{notice.sentence}: {notice.rewording} / {notice.source} / {fate}"
      })
    }
  }
}

fn Model.text_now(self, id: Int) -> Text? { @master.first_where(one => one.id == id)?.text }

fn Model.is_due(self, run: Pressing, line: Printed) -> Bool {
  match run.notes.last_where(((id, _)) => id == line.id) {
    some((_, corrected)) => @text_now(line.id) != corrected
    none => not [line.text, line.master].has(@text_now(line.id) else return true)
  }
}

const by_dee = Signature { by: "dee", at: Moment.epoch() }

fn record_run(real: Story, edit records: Archive, edit model: Model, name: Str) {
  if not model.limits.has(name) { return }
  ids = model.kept(name)
  text = model.text(name, ids)
  approval = Approval { title: "Fire", text }
  if text.words().count() > model.limits[name] {
    expect Run(real, name, approval, by_dee) fails :too_long
  } else if ids.is_empty() {
    expect Run(real, name, approval, by_dee) fails :empty_edition
  } else {
    lines = model.master
      .filter(one => ids.has(one.id))
      .map(one => Printed { id: one.id, text: model.wording(name, one), master: one.text })
    model.runs.push(Pressing { edition: name, lines })
    expect records.add_run("fire", Run(real, name, approval, by_dee)) == model.runs.size
  }
}

fn send_note(real: Story, edit records: Archive, edit model: Model, edit rng: Rng) {
  (name, id) = (names[rng.below(2)], 1 + rng.below(real.last_id))
  corrected = if rng.below(4) == 0 { texts.get(rng.below(5)) } else { model.text_now(id) }
  answer = archive.Answer { edition: name, sentence: id, corrected, note: "Page 2" }
  owed = model.runs.map(run => {
    run.edition == name and run.lines.any(line => line.id == id and model.is_due(run, line))
  })

  if not owed.has(true) {
    expect records.add_note("fire", real, answer, by_dee) fails :nothing_due
  } else if corrected != model.text_now(id) {
    expect records.add_note("fire", real, answer, by_dee) fails :wrong_correction
  } else {
    records.add_note("fire", real, answer, by_dee)
    for at, is_owed in owed {
      if is_owed { model.runs[at].notes.push((id, answer.corrected)) }
    }
  }
}

test "what's due and what's noted agree with the model after every step" (seed: u64) {
  var rng = random.new(seed), real = Story("Fire", []), records = Archive(), model = Model {}
  for now in 0..100 {
    take_step(edit real, edit model, edit rng, now)
    if rng.below(5) == 0 {
      record_run(real, edit records, edit model, names[rng.below(2)])
    }

    send_note(real, edit records, edit model, edit rng)

    var due = List<archive.Due>()
    for at, run in model.runs {
      for line in run.lines.filter(each_line => model.is_due(run, each_line)) {
        corrected = model.text_now(line.id)
        due.push(archive.Due {
          run: at + 1,
          edition: run.edition,
          sentence: line.id,
          ran: line.text,
          corrected,
        })
      }

      notes = records.notes.all().values().filter(note => note.runs.has(at + 1))
      expect notes.map(note => note.sentence) == run.notes.map(note => note.0)
      for i, note in notes { expect note.corrected == run.notes[i].1 }
    }

    expect records.due_in("fire", real) == due
    expect records.has_due("fire", real) == not due.is_empty()
  }
}
