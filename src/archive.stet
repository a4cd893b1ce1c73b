// What each story has run, and the corrections that are due on it. Runs are saved apart from their
// story, so that an edit doesn't write them again.
import json { Json }
import server/store
import ./edition { Line }
import ./refusal { Refusal }
import ./run { Run }
import ./story { Story }

const max_lines = 5_000

// Each key begins with a story's id.
pub type Archive {
  pub readonly runs: store.Table<(Text, Int), Run> = store.Table(),  // By number.
}

pub Archive is store.Tables { may edit }

pub fn Archive.new() -> Archive { Archive {} }

// Returns the run's number.
pub fn Archive.add_run(edit self, id: Str, take run: Run) -> Int {
  lines = @runs.all().under(id).map(row => row.read(earlier => earlier.lines.size)).sum()
  if lines + run.lines.size > max_lines { fail Refusal.too_many_runs }
  number = @runs.count_under(id) + 1
  @runs.insert((id, number), run)
  number
}

// A correction that the desk owes on one line of a run. `corrected` is null after a removal.
pub data Due { run: Int, edition: Text, sentence: Int, ran: Text, corrected: Text? }
pub Due is Json { writes_null = true }

fn is_due(story: Story, line: Line) -> Bool {
  master = story.text_of(line.id) else return true
  master != line.text and master != line.source
}

pub fn due_on(story: Story, number: Int, run: Run) -> List<Due> {
  run.lines.filter_map(line => {
    if not is_due(story, line) { return none }
    corrected = story.text_of(line.id)
    Due { run: number, edition: run.edition, sentence: line.id, ran: line.text, corrected }
  })
}

// Oldest run first.
pub fn Archive.due_in(self, id: Str, story: Story) -> List<Due> {
  var due = List<Due>()
  for row in @runs.all().under(id) { due.append(row.read(run => due_on(story, row.key().1, run))) }
  due
}

pub fn Archive.has_due(self, id: Str, story: Story) -> Bool {
  @runs.all().under(id).any(row => row.read(run => run.lines.any(line => is_due(story, line))))
}

pub fn Archive.remove_story(edit self, id: Str, story: Story) {
  if @has_due(id, story) { fail Refusal.corrections_due }
  _ = @runs.remove_range(:under(id))
}
