// What each story has run. It's saved apart from the story, so that an edit doesn't write it again.
import server/store
import ./refusal { Refusal }
import ./run { Run }

const max_lines = 5_000

// Each key begins with a story's id.
pub type Archive {
  pub readonly runs: store.Table<(Text, Int), Run> = store.Table(),  // By number.
}

pub Archive is store.Tables { may edit }

pub fn Archive.new() -> Archive { Archive {} }

// Returns the run's number.
pub fn Archive.add_run(edit self, id: Str, take run: Run) -> Int {
  lines = @runs.all().under(id).map(row => row.read(earlier => earlier.lines.size)).sum()
  if lines + run.lines.size > max_lines { fail Refusal.too_many_runs }
  number = @runs.count_under(id) + 1
  @runs.insert((id, number), run)
  number
}

pub fn Archive.remove_story(edit self, id: Str) { _ = @runs.remove_range(:under(id)) }
