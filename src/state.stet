// The stored data, and the rules that it follows. Rows are kept in memory, and each change is
// synced to a log on disk before its response is sent.
import error
import server/saved_state { Tx }
import server/store
import ./refusal { Refusal }
import ./roles { Role }
import ./sentence { Conflict, Sentence }
import ./story { Story }

pub type State {
  pub stories: store.Table<Text, Story, store.InMemory, StoryIndexes> = store.Table(),
}

pub State is store.Tables

pub data StoryIndexes { with_conflicts: store.Index<Text> }

StoryIndexes is store.Indexes<Text, Story> {
  fn add_keys(edit self, id: Text, story: Story) {
    if story.sentences.any(sentence => not sentence.conflicts.is_empty()) {
      @with_conflicts.add(id)
    }
  }
}

pub const database = saved_state.Database<State>.new()

// Fails with 404 if there's no such story. Unlike `get`, this doesn't copy the row.
pub fn State.read_story<T: Owned>(self, id: Str, look: fn(Story) -> T fails Refusal) -> T {
  error.found(@stories.read(id, story => look(story)) catch refusal { fail refusal.to_error() })
}

pub fn State.change_story<T: Owned>(
  edit self,
  id: Str,
  change: fn(edit Story) -> T fails Refusal,
) -> T {
  var story = error.found(@stories.get(id))
  outcome = change(edit story) catch refusal { fail refusal.to_error() }
  @stories.put(id, story)
  outcome
}

pub State is saved_state.Stored {
  keeps_members = true

  // This runs after every change, whichever route made it. If a rule is broken, nothing is saved.
  fn rules(before: State, after: State, edit tx: Tx) {
    State { stories } = after  // A new table won't compile until it's listed here.

    by_member = stories.all_changes(before.stories, (_, _, _) => tx.user_id != "")
    tx.guard_rule("only a member changes a story", by_member)

    is_desk = tx.role >= Role.desk.rank
    none_deleted = stories.all_changes(before.stories, (_, _, story) => story is not none)
    tx.guard_rule("only the desk deletes a story", is_desk or none_deleted)

    same_editions = stories.all_changes(before.stories, (_, was, now) => match (was, now) {
      (_, none) => true
      (none, some(story)) => story.editions.is_empty()
      (some(earlier), some(story)) => story.editions == earlier.editions
    })

    tx.guard_rule("only the desk changes editions", is_desk or same_editions)

    // What a correction does to the desk's words is fixed by the two rules after this one.
    same_words = all_sentence_edits(before, after, (was, now) => {
      now.text != was.text or (now.rewordings == was.rewordings and now.conflicts == was.conflicts)
    })

    no_new_words = all_edits(before, after, (was, now) => now.sentences.all(sentence => {
      sentence.id <= was.last_id
        or (sentence.rewordings.is_empty() and sentence.conflicts.is_empty())
    }))

    tx.guard_rule(
      "only the desk writes or discards a rewording",
      is_desk or (same_words and no_new_words),
    )

    none_stale = all_sentence_edits(before, after, (was, now) => {
      now.text == was.text or now.rewordings.is_empty()
    })

    tx.guard_rule("no rewording outlasts a correction", none_stale)

    conflicts_due = all_sentence_edits(before, after, has_right_conflicts)
    tx.guard_rule("a correction raises conflicts, and nothing else does", conflicts_due)

    revisions_rise = all_sentence_edits(before, after, (was, now) => {
      now.revision > was.revision or is_same_revision(was, now)
    })

    tx.guard_rule("a sentence that changes gets a later revision", revisions_rise)

    ids_are_new = all_edits(before, after, (was, now) => {
      now.last_id >= was.last_id and every at, sentence in now.sentences {
        sentence.id > was.last_id or was.find_near(sentence.id, at) is not none
      }
    })

    tx.guard_rule("a sentence's id is never used again", ids_are_new)
  }
}

// Tests each story that was edited, as opposed to added or deleted.
fn all_edits(before: State, after: State, rule: fn(Story, Story) -> Bool) -> Bool {
  after.stories.all_changes(before.stories, (_, was, now) => {
    rule(was else return true, now else return true)
  })
}

// Tests each sentence that an edited story had before, and still has.
fn all_sentence_edits(before: State, after: State, rule: fn(Sentence, Sentence) -> Bool) -> Bool {
  all_edits(before, after, (was, now) => every at, sentence in was.sentences {
    if now.find_near(sentence.id, at) is some(found) {
      rule(sentence, now.sentences[found])
    } else {
      true
    }
  })
}

fn is_same_revision(was: Sentence, now: Sentence) -> Bool {
  now.revision == was.revision
    and now.text == was.text
    and now.priority == was.priority
    and now.required == was.required
    and now.needs == was.needs
}

// A correction adds a conflict for each rewording and keeps the rest, so the desk can't settle one
// in the same change. Any other change can only take conflicts away.
fn has_right_conflicts(was: Sentence, now: Sentence) -> Bool {
  if now.text == was.text {
    return every edition, conflict in now.conflicts { was.conflicts.get(edition) == conflict }
  }

  (every edition, rewording in was.rewordings {
    now.conflicts.get(edition) == Conflict { rewording, source: was.text }
  })
    and (every edition, conflict in was.conflicts { now.conflicts.get(edition) == conflict })
    and every edition, _ in now.conflicts {
      was.rewordings.has(edition) or was.conflicts.has(edition)
    }
}
