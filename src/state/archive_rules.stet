// Runs and notes are a record of the past. These rules are checked as a change is saved, and are
// also proved of every route.
part of state

fn check_archive(before: State, after: State, edit tx: Tx) {
  runs_stay = stay_with_story(before.archive.runs, after.archive.runs, after)
  kept_runs = tx.keeps_rule("a run stays as it is until its story is deleted", runs_stay)
  proved require kept_runs

  notes_stay = stay_with_story(before.archive.notes, after.archive.notes, after)
  kept_notes = tx.keeps_rule("a note stays as it is until its story is deleted", notes_stay)
  proved require kept_notes
}

// Whether no record has been altered, and none has been removed unless its story has.
fn stay_with_story<Record: Copy + Equal + Owned>(
  earlier: store.Table<(Text, Int), Record>,
  later: store.Table<(Text, Int), Record>,
  after: State,
) -> Bool {
  later.all_changes(earlier, ((id, _), was, now) => {
    was is none or (now is none and not after.stories.has(id))
  })
}
