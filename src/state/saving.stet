// What the store does with every change, just before it saves it.
part of state

pub State is saved_state.Stored {
  keeps_members = true

  // This keeps `owing` up to date, whichever route made the change.
  fn add_to_change(before: State, edit after: State, edit _tx: Tx) {
    var changed = Set<Text>()
    _ = after.stories.all_changes(before.stories, (id, _, _) => gather(edit changed, id))
    _ = after.archive.runs.all_changes(
      before.archive.runs,
      (key, _, _) => gather(edit changed, key.0),
    )
    _ = after.archive.noted.all_changes(
      before.archive.noted,
      (key, _, _) => gather(edit changed, key.0),
    )
    for id in changed { after.update_owing(id) }
  }

  // This runs after every change, whichever route made it. If a rule is broken, nothing is saved.
  fn rules(before: State, after: State, edit tx: Tx) {
    // A new table won't compile until it's listed here.
    State { stories, archive, owing: _ } = after

    check_roles(before, after, edit tx)
    check_sentences(before, after, edit tx)
    check_archive(before, after, edit tx)

    // Deleting a story spans the tables. Keep a `proved require` here, since without one the
    // helpers' own wouldn't be passed on to the routes, and couldn't be proved.
    none_owed = stories.all_changes(before.stories, (id, was, now) => {
      now is not none or not before.archive.has_due(id, was else return true)
    })

    kept_none_owed = tx.keeps_rule("a story isn't deleted while a correction is due", none_owed)
    proved require kept_none_owed

    none_left = stories.all_changes(before.stories, (id, _, now) => {
      now is not none or not archive.has_records(id)
    })

    kept_none_left = tx.keeps_rule("a story's runs and notes go with it", none_left)
    proved require kept_none_left
  }
}

fn State.update_owing(edit self, id: Str) {
  if @stories.read(id, story => @archive.has_due(id, story)) == true {
    @owing.put(id, ())
  } else {
    @owing.remove(id)
  }
}

// Returns true, so that `all_changes` goes on to the next row.
fn gather(edit ids: Set<Text>, id: Str) -> Bool {
  ids.add(id)
  true
}
