// What each story has run, and the corrections that are due on it. Runs are saved apart from their
// story, so that an edit doesn't write them again.
import json { Json }
import server/store
import ./edition { Line }
import ./prose { Title, Wording }
import ./refusal { Refusal }
import ./run { Run, Signature }
import ./story { Story }

const max_lines = 5_000

// What the desk says it did about a correction, and the numbers of the runs that this answers.
pub data Note {
  sentence: Int,
  corrected: Wording?,
  text: Title,
  signature: Signature,
  runs: List<Int>,
}

// Each key begins with a story's id.
pub type Archive {
  pub readonly runs: store.Table<(Text, Int), Run> = store.Table(),    // By number.
  pub readonly notes: store.Table<(Text, Int), Note> = store.Table(),  // Oldest first.

  // The `corrected` of each line's latest note, by run and sentence. Notes have no limit, so an
  // edit mustn't have to search them.
  pub readonly noted: store.Table<(Text, Int, Int), Wording?> = store.Table(),
}

pub Archive is store.Tables { may edit }

pub fn Archive.new() -> Archive { Archive {} }

// Returns the run's number.
pub fn Archive.add_run(edit self, id: Str, take run: Run) -> Int {
  lines = @runs.all().under(id).map(row => row.read(earlier => earlier.lines.size)).sum()
  if lines + run.lines.size > max_lines { fail Refusal.too_many_runs }
  number = @runs.count_under(id) + 1
  @runs.insert((id, number), run)
  number
}

// A correction that the desk owes on one line of a run. `corrected` is null after a removal.
pub data Due { run: Int, edition: Text, sentence: Int, ran: Text, corrected: Text? }
pub Due is Json { writes_null = true }

fn Archive.is_due(self, id: Str, story: Story, number: Int, line: Line) -> Bool {
  master = story.text_of(line.id)
  if @noted.get((id, number, line.id)) is some(corrected) { return master != corrected }
  master is none or (master != line.text and master != line.source)
}

pub fn Archive.due_on(self, id: Str, story: Story, number: Int, run: Run) -> List<Due> {
  run.lines.filter_map(line => {
    if not @is_due(id, story, number, line) { return none }
    corrected = story.text_of(line.id)
    Due { run: number, edition: run.edition, sentence: line.id, ran: line.text, corrected }
  })
}

// Oldest run first.
pub fn Archive.due_in(self, id: Str, story: Story) -> List<Due> {
  var due = List<Due>()
  for row in @runs.all().under(id) {
    due.append(row.read(run => @due_on(id, story, row.key().1, run)))
  }

  due
}

pub fn Archive.has_due(self, id: Str, story: Story) -> Bool {
  @runs.all().under(id).any(row => {
    number = row.key().1
    row.read(run => run.lines.any(line => @is_due(id, story, number, line)))
  })
}

// The desk's answer to the correction that's due on a sentence in one edition's runs.
pub data Answer { edition: Text, sentence: Int, corrected: Text?, note: Title }

pub fn Archive.add_note(edit self, id: Str, story: Story, answer: Answer, signature: Signature) {
  Answer { edition, sentence, note, .. } = answer
  runs = @due_in(id, story)
    .filter(due => due.edition == edition and due.sentence == sentence)
    .map(due => due.run)
  if runs.is_empty() { fail Refusal.nothing_due }
  corrected = story.text_of(sentence)
  if answer.corrected != corrected { fail Refusal.wrong_correction }

  for number in runs { @noted.put((id, number, sentence), corrected) }
  @notes.insert((id, @notes.count_under(id) + 1), Note {
    sentence,
    corrected,
    text: note,
    signature,
    runs,
  })
}

pub fn Archive.remove_story(edit self, id: Str, story: Story) {
  if @has_due(id, story) { fail Refusal.corrections_due }
  _ = @runs.remove_range(:under(id))
  _ = @notes.remove_range(:under(id))
  _ = @noted.remove_range(:under(id))
}

pub fn Archive.has_records(self, id: Str) -> Bool {
  @runs.count_under(id) > 0 or @notes.count_under(id) > 0 or @noted.count_under(id) > 0
}
