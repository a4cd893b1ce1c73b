// What each story has run, and the corrections that are due on it. Runs are saved apart from their
// story, so that an edit doesn't write them again.
import json { Json }
import server/store
import ./edition { Line }
import ./prose { NonBlankNoteText, NoteText, Wording }
import ./refusal { Refusal }
import ./run { Run, Signature }
import ./story { Story }

const max_lines = 5_000

// What the desk says it did about a correction, and the numbers of the runs that this answers.
pub data Note {
  sentence: Int,
  corrected: Wording?,
  text: NoteText,
  signature: Signature,
  runs: List<Int>,
}

// Each key begins with a story's id.
pub type Archive {
  pub readonly runs: store.Table<(Text, Int), Run> = store.Table(),    // By number.
  pub readonly notes: store.Table<(Text, Int), Note> = store.Table(),  // Oldest first.

  // The `corrected` of each line's latest note, by run and sentence. Notes have no limit, so an
  // edit mustn't have to search them.
  pub readonly noted: store.Table<(Text, Int, Int), Wording?> = store.Table(),
}

pub Archive is store.Tables { may edit }

pub fn Archive.new() -> Archive { Archive {} }

// Returns the run's number.
pub fn Archive.add_run(edit self, id: Str, take run: Run) -> Int {
  // It's saved as it was given, under the story's next number, and nothing else changes.
  claim if succeeds {
    result == (old @runs).count_in(:under(id)) + 1
      and @runs.row((id, result)) == old run
      and @runs.differs_only_at(old @runs, (id, result))
  } else {
    identical(@runs, old @runs)
  }

  claim identical(@notes, old @notes) and identical(@noted, old @noted)

  lines = @runs.all().under(id).map(row => row.read(earlier => earlier.lines.size)).sum()
  if lines + run.lines.size > max_lines { fail Refusal.too_many_runs }
  number = @runs.count_under(id) + 1
  @runs.insert((id, number), run)
  number
}

// A correction that the desk owes on one line of a run. `corrected` is null after a removal.
pub data Due { run: Int, edition: Text, sentence: Int, ran: Text, corrected: Text? }
pub Due is Json { writes_null = true }

// Whether the master has this text for the sentence, where none means that it has been removed.
spec fn master_reads(story: Story, sentence: Int, text: Str?) -> Bool {
  match text {
    some(words) => any one in story.sentences { one.id == sentence and one.text == words }
    none => every one in story.sentences { one.id != sentence }
  }
}

// Whether the master differs from what this line's readers were last told.
spec fn Archive.owes(self, id: Str, story: Story, number: Int, line: Line) -> Bool {
  match @noted.row((id, number, line.id)) {
    some(corrected) => not master_reads(story, line.id, corrected)
    none => not master_reads(story, line.id, line.text)
      and not (line.source is some(source) and master_reads(story, line.id, source))
  }
}

spec fn Archive.owes_any(self, id: Str, story: Story) -> Bool {
  any number: Int {
    @runs.row((id, number)) is some(run)
      and any line in run.lines { @owes(id, story, number, line) }
  }
}

// Whether a correction names this line, with the words that ran and the master as it is now.
spec fn tells_of(due: Due, story: Story, number: Int, run: Run, line: Line) -> Bool {
  due.run == number
    and due.edition == run.edition
    and due.sentence == line.id
    and due.ran == line.text
    and master_reads(story, line.id, due.corrected)
}

fn Archive.is_due(self, id: Str, story: Story, number: Int, line: Line) -> Bool {
  claim result == @owes(id, story, number, line)

  master = story.text_of(line.id)
  if @noted.get((id, number, line.id)) is some(corrected) { return master != corrected }
  master is none or (master != line.text and master != line.source)
}

pub fn Archive.due_on(self, id: Str, story: Story, number: Int, run: Run) -> List<Due> {
  // There's one correction for each line that's owed one, in the run's order.
  spec owed = run.lines.filter(line => @owes(id, story, number, line))
  claim result.size == owed.size
    and every at, due in result { tells_of(due, story, number, run, owed[at]) }

  run.lines.filter_map(line => {
    if not @is_due(id, story, number, line) { return none }
    corrected = story.text_of(line.id)
    Due { run: number, edition: run.edition, sentence: line.id, ran: line.text, corrected }
  })
}

// Whether the list has a correction for each line of this run that's owed one.
spec fn Archive.is_covered(self, id: Str, story: Story, number: Int, listed: [Due]) -> Bool {
  run = @runs.row((id, number)) else return true
  every line in run.lines {
    not @owes(id, story, number, line)
      or any due in listed { tells_of(due, story, number, run, line) }
  }
}

spec fn Archive.is_owed(self, id: Str, story: Story, due: Due) -> Bool {
  @runs.row((id, due.run)) is some(run) and any line in run.lines {
    @owes(id, story, due.run, line) and tells_of(due, story, due.run, run, line)
  }
}

// Oldest run first.
pub fn Archive.due_in(self, id: Str, story: Story) -> List<Due> {
  // The desk is told of every correction that it owes, whichever run it's on, and of no others.
  claim every number: Int { @is_covered(id, story, number, result) }
  claim every due in result { @is_owed(id, story, due) }

  keys = @runs.keys_in(:under(id))
  var listed = List<Due>()
  for done, key in keys {
    invariant every at in 0..done { @is_covered(id, story, keys[at].1, listed) }
    invariant every due in listed { @is_owed(id, story, due) }

    prove key.0 == id
    on_run = @runs.read(key, run => @due_on(id, story, key.1, run)) else panic("it was just listed")
    prove @is_covered(id, story, key.1, on_run)
    prove every due in on_run { @is_owed(id, story, due) }
    listed.append(on_run)
  }

  listed
}

pub fn Archive.has_due(self, id: Str, story: Story) -> Bool {
  claim result == @owes_any(id, story)

  @runs.all().under(id).any(row => {
    number = row.key().1
    row.read(run => run.lines.any(line => @is_due(id, story, number, line)))
  })
}

// The desk's answer to the correction that's due on a sentence in one edition's runs.
pub data Answer { edition: Text, sentence: Int, corrected: Text?, note: NonBlankNoteText }

// Whether this run is of the answer's edition, and is owed a correction to its sentence.
spec fn Archive.awaits(self, id: Str, story: Story, number: Int, answer: Answer) -> Bool {
  @runs.row((id, number)) is some(run) and run.edition == answer.edition and any line in run.lines {
    line.id == answer.sentence and @owes(id, story, number, line)
  }
}

pub fn Archive.add_note(edit self, id: Str, story: Story, answer: Answer, signature: Signature) {
  // It's accepted just if some run awaits it, and it quotes the master as it is now.
  claim succeeds
    == (master_reads(story, answer.sentence, answer.corrected)
      and any number: Int { (old self).awaits(id, story, number, answer) })
  claim if fails { identical(self, old self) }
  claim identical(@runs, old @runs)

  // It's kept after the story's other notes, for just the runs that awaited it.
  claim if succeeds {
    key = (id, (old @notes).count_in(:under(id)) + 1)
    @notes.row(key) is some(kept)
      and kept.sentence == answer.sentence
      and kept.corrected == answer.corrected
      and kept.text == answer.note
      and kept.signature == signature
      and every number: Int {
        kept.runs.has(number) == (old self).awaits(id, story, number, answer)
      }
  }

  // It becomes the latest note of its sentence in those runs, and of no other line.
  claim if succeeds {
    every key: (Text, Int, Int) {
      if key.0 == id and key.2 == answer.sentence and (old self).awaits(id, story, key.1, answer) {
        @noted.row(key) is some(latest) and latest == answer.corrected
      } else {
        @noted.row(key) == (old @noted).row(key)
      }
    }
  }

  // Whatever the master says next, a note silences no change but the one that it quotes.
  claim every later: Story {
    every number: Int {
      every line: Line {
        if (old self).owes(id, later, number, line) and not @owes(id, later, number, line) {
          line.id == answer.sentence
            and master_reads(later, line.id, answer.corrected)
            and @runs.row((id, number))?.edition == answer.edition
        }
      }
    }
  }

  Answer { edition, sentence, note, .. } = answer
  runs = @due_in(id, story)
    .filter(due => due.edition == edition and due.sentence == sentence)
    .map(due => due.run)
  if runs.is_empty() { fail Refusal.nothing_due }
  corrected = story.text_of(sentence)
  if answer.corrected != corrected { fail Refusal.wrong_correction }

  for number in runs { @noted.put((id, number, sentence), corrected) }
  @notes.insert((id, @notes.count_under(id) + 1), Note {
    sentence,
    corrected,
    text: note,
    signature,
    runs,
  })
}

pub fn Archive.remove_story(edit self, id: Str, story: Story) {
  claim succeeds == not (old self).owes_any(id, story)
  claim if fails { identical(self, old self) }
  claim if succeeds { not @has_records(id) }
  claim every key: (Text, Int, Int) { key.0 == id or @noted.row(key) == (old @noted).row(key) }

  if @has_due(id, story) { fail Refusal.corrections_due }
  _ = @runs.remove_range(:under(id))
  _ = @notes.remove_range(:under(id))
  _ = @noted.remove_range(:under(id))
}

pub fn Archive.has_records(self, id: Str) -> Bool {
  @runs.count_under(id) > 0 or @notes.count_under(id) > 0 or @noted.count_under(id) > 0
}
