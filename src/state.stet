// The stored data, and the rules that it follows. Rows are kept in memory, and each change is
// synced to a log on disk before its response is sent.
import error
import server/saved_state { Tx }
import server/store
import ./archive { Archive }
import ./refusal { Refusal }
import ./roles { Role }
import ./sentence { Conflict, Orphan, Sentence }
import ./story { Story, orphans_follow_removals, is_fair_change }

pub type State {
  pub stories: store.Table<Text, Story, store.InMemory, StoryIndexes> = store.Table(),
  pub archive: Archive = Archive(),

  // The stories that have corrections due. An index can't list them, since it only sees one row.
  pub readonly owing: store.Table<Text, ()> = store.Table(),
}

pub State is store.Tables

pub data StoryIndexes { with_conflicts: store.Index<Text> }

StoryIndexes is store.Indexes<Text, Story> {
  fn add_keys(edit self, id: Text, story: Story) {
    if not story.orphans.is_empty()
        or story.sentences.any(sentence => not sentence.conflicts.is_empty()) {
      @with_conflicts.add(id)
    }
  }
}

pub const database = saved_state.Database<State>.new()

// Fails with 404 if there's no such story. Unlike `get`, this doesn't copy the row.
pub fn State.read_story<T: Owned>(self, id: Str, look: fn(Story) -> T fails Refusal) -> T {
  error.found(@stories.read(id, story => look(story)) catch refusal { fail refusal.to_error() })
}

pub fn State.change_story<T: Owned>(
  edit self,
  id: Str,
  change: fn(edit Story) -> T fails Refusal,
) -> T {
  var story = error.found(@stories.get(id))
  outcome = change(edit story) catch refusal { fail refusal.to_error() }
  @stories.put(id, story)
  outcome
}

fn State.update_owing(edit self, id: Str) {
  if @stories.read(id, story => @archive.has_due(id, story)) == true {
    @owing.put(id, ())
  } else {
    @owing.remove(id)
  }
}

// Returns true, so that `all_changes` goes on to the next row.
fn gather(edit ids: Set<Text>, id: Str) -> Bool {
  ids.add(id)
  true
}

pub State is saved_state.Stored {
  keeps_members = true

  // This keeps `owing` up to date, whichever route made the change.
  fn add_to_change(before: State, edit after: State, edit _tx: Tx) {
    var changed = Set<Text>()
    _ = after.stories.all_changes(before.stories, (id, _, _) => gather(edit changed, id))
    _ = after.archive.runs.all_changes(
      before.archive.runs,
      (key, _, _) => gather(edit changed, key.0),
    )
    _ = after.archive.noted.all_changes(
      before.archive.noted,
      (key, _, _) => gather(edit changed, key.0),
    )
    for id in changed { after.update_owing(id) }
  }

  // This runs after every change, whichever route made it. If a rule is broken, nothing is saved.
  // Those that use `keeps_rule` are also proved of every route. The rest are about who is calling,
  // which a proof can't tie to the route's own check.
  fn rules(before: State, after: State, edit tx: Tx) {
    // A new table won't compile until it's listed here.
    State { stories, archive, owing: _ } = after

    by_member = stories.all_changes(before.stories, (_, _, _) => tx.user_id != "")
    tx.guard_rule("only a member changes a story", by_member)

    is_desk = tx.role >= Role.desk.rank
    none_deleted = stories.all_changes(before.stories, (_, _, story) => story is not none)
    tx.guard_rule("only the desk deletes a story", is_desk or none_deleted)

    same_editions = stories.all_changes(before.stories, (_, was, now) => match (was, now) {
      (_, none) => true
      (none, some(story)) => story.editions.is_empty()
      (some(earlier), some(story)) => story.editions == earlier.editions
    })

    tx.guard_rule("only the desk changes editions", is_desk or same_editions)

    same_words = all_edits(before, after, leaves_desk_words)
    tx.guard_rule("only the desk writes or discards a rewording", is_desk or same_words)

    same_cuts = all_edits(before, after, leaves_cuts)
    tx.guard_rule("only the desk makes or lifts a cut", is_desk or same_cuts)

    same_runs = archive.runs.all_changes(before.archive.runs, (_, _, _) => false)
    tx.guard_rule("only the desk records a run", is_desk or same_runs)

    same_notes = archive.notes.all_changes(before.archive.notes, (_, _, _) => false)
    tx.guard_rule("only the desk notes a correction", is_desk or same_notes)

    none_stale = all_edits(before, after, ends_stale_rewordings)
    kept_none_stale = tx.keeps_rule("no rewording outlasts a correction", none_stale)
    proved require kept_none_stale

    conflicts_right = all_edits(before, after, raises_right_conflicts)
    kept_conflicts_right =
      tx.keeps_rule("a correction raises conflicts, and no other edit does", conflicts_right)
    proved require kept_conflicts_right

    orphans_right = all_edits(before, after, raises_right_orphans)
    kept_orphans_right =
      tx.keeps_rule("a removal raises conflicts that keep the desk's words", orphans_right)
    proved require kept_orphans_right

    revisions_rise = all_edits(before, after, raises_revisions)
    kept_revisions_rise =
      tx.keeps_rule("a sentence that changes gets a later revision", revisions_rise)
    proved require kept_revisions_rise

    cuts_stay = all_edits(before, after, keeps_cuts_through_edits)
    kept_cuts = tx.keeps_rule("a sentence that's edited keeps its cuts", cuts_stay)
    proved require kept_cuts

    ids_are_new = all_edits(before, after, reuses_no_id)
    kept_ids_are_new = tx.keeps_rule("a sentence's id is never used again", ids_are_new)
    proved require kept_ids_are_new

    runs_stay = archive.runs.all_changes(before.archive.runs, ((id, _), was, now) => {
      was is none or (now is none and not stories.has(id))
    })

    kept_runs = tx.keeps_rule("a run stays as it is until its story is deleted", runs_stay)
    proved require kept_runs

    notes_stay = archive.notes.all_changes(before.archive.notes, ((id, _), was, now) => {
      was is none or (now is none and not stories.has(id))
    })

    kept_notes = tx.keeps_rule("a note stays as it is until its story is deleted", notes_stay)
    proved require kept_notes

    none_owed = stories.all_changes(before.stories, (id, was, now) => {
      now is not none or not before.archive.has_due(id, was else return true)
    })

    kept_none_owed = tx.keeps_rule("a story isn't deleted while a correction is due", none_owed)
    proved require kept_none_owed

    none_left = stories.all_changes(before.stories, (id, _, now) => {
      now is not none or not archive.has_records(id)
    })

    kept_none_left = tx.keeps_rule("a story's runs and notes go with it", none_left)
    proved require kept_none_left
  }
}

// Tests each story that was edited, as opposed to added or deleted.
fn all_edits(before: State, after: State, rule: fn(Story, Story) -> Bool) -> Bool {
  after.stories.all_changes(before.stories, (_, was, now) => {
    rule(was else return true, now else return true)
  })
}

// Tests each sentence that a story had before, and still has.
fn all_sentences(before: Story, after: Story, rule: fn(Sentence, Sentence) -> Bool) -> Bool {
  every at, was in before.sentences {
    if after.find_near(was.id, at) is some(found) {
      rule(was, after.sentences[found])
    } else {
      true
    }
  }
}

// What a correction or a removal does to the desk's words is left to the three rules below.
fn leaves_desk_words(before: Story, after: Story) -> Bool {
  none_on_new_sentences = after.sentences.all(now => {
    now.id <= before.last_id or (now.rewordings.is_empty() and now.conflicts.is_empty())
  })

  orphans_stay = every key, _ in before.orphans { after.orphans.has(key) }
  none_on_new_sentences and orphans_stay and all_sentences(before, after, (was, now) => {
    now.text != was.text or (now.rewordings == was.rewordings and now.conflicts == was.conflicts)
  })
}

// A cut may go with its sentence, whoever removes that.
fn leaves_cuts(before: Story, after: Story) -> Bool {
  after.sentences.all(now => now.id <= before.last_id or now.cut_from.is_empty())
    and all_sentences(before, after, (was, now) => now.cut_from == was.cut_from)
}

fn keeps_cuts_through_edits(before: Story, after: Story) -> Bool {
  claim if is_fair_change(before, after) { result }

  all_sentences(
    before,
    after,
    (was, now) => now.revision == was.revision or now.cut_from == was.cut_from,
  )
}

fn ends_stale_rewordings(before: Story, after: Story) -> Bool {
  claim if is_fair_change(before, after) { result }

  all_sentences(before, after, (was, now) => now.rewordings.is_empty() or now.text == was.text)
}

fn raises_right_conflicts(before: Story, after: Story) -> Bool {
  claim if is_fair_change(before, after) { result }

  all_sentences(before, after, has_right_conflicts)
}

// A correction adds a conflict for each rewording and keeps the rest, so the desk can't settle one
// in the same change. Any other change can only take conflicts away.
fn has_right_conflicts(was: Sentence, now: Sentence) -> Bool {
  claim if sentence.may_become(was, now) { result }

  if now.text == was.text {
    return every edition, conflict in now.conflicts { was.conflicts.get(edition) == conflict }
  }

  (every edition, rewording in was.rewordings {
    now.conflicts.get(edition) == Conflict { rewording, source: was.text }
  })
    and (every edition, conflict in was.conflicts { now.conflicts.get(edition) == conflict })
    and every edition, _ in now.conflicts {
      was.rewordings.has(edition) or was.conflicts.has(edition)
    }
}

// A removal keeps all of the desk's words, so the desk can't settle one in the same change. Any
// other change can only take orphans away.
fn raises_right_orphans(before: Story, after: Story) -> Bool {
  claim if orphans_follow_removals(before, after) { result }

  none_lost = every at, was in before.sentences {
    after.find_near(was.id, at) is not none or has_orphans_of(was, after)
  }

  none_lost and every key, orphan in after.orphans {
    (edition, id) = key
    before.orphans.get(key) == orphan
      or (before.find(id) is some(at) and before.sentences[at].has_desk_words(edition))
  }
}

fn has_orphans_of(was: Sentence, story: Story) -> Bool {
  (every edition, rewording in was.rewordings {
    story.orphans.get((edition, was.id))
      == Orphan { conflict: Conflict { rewording, source: was.text }, revision: was.revision }
  })
    and every edition, conflict in was.conflicts {
      story.orphans.get((edition, was.id)) == Orphan { conflict, revision: was.revision }
    }
}

fn raises_revisions(before: Story, after: Story) -> Bool {
  claim if is_fair_change(before, after) { result }

  all_sentences(
    before,
    after,
    (was, now) => now.revision > was.revision or is_same_revision(was, now),
  )
}

fn is_same_revision(was: Sentence, now: Sentence) -> Bool {
  now.revision == was.revision
    and now.text == was.text
    and now.priority == was.priority
    and now.required == was.required
    and now.needs == was.needs
}

fn reuses_no_id(before: Story, after: Story) -> Bool {
  claim if is_fair_change(before, after) { result }

  after.last_id >= before.last_id and every at, now in after.sentences {
    now.id > before.last_id or before.find_near(now.id, at) is not none
  }
}
