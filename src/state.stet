// The stored data. Rows are kept in memory, and each change is synced to a log on disk before its
// response is sent. The checks that a change has to pass begin in state/saving.stet.
part state/saving, state/role_rules, state/sentence_rules, state/archive_rules

import error
import server/saved_state { Tx }
import server/store
import ./archive { Archive }
import ./refusal { Refusal }
import ./roles { Role }
import ./sentence { Conflict, Orphan, Sentence }
import ./story { Story, is_fair_change, orphans_follow_removals }

pub type State {
  pub stories: store.Table<Text, Story, store.InMemory, StoryIndexes> = store.Table(),
  pub archive: Archive = Archive(),

  // The stories that have corrections due. An index can't list them, since it only sees one row.
  pub readonly owing: store.Table<Text, ()> = store.Table(),
}

pub State is store.Tables

pub data StoryIndexes { with_conflicts: store.Index<Text> }

StoryIndexes is store.Indexes<Text, Story> {
  fn add_keys(edit self, id: Text, story: Story) {
    if not story.orphans.is_empty()
        or story.sentences.any(sentence => not sentence.conflicts.is_empty()) {
      @with_conflicts.add(id)
    }
  }
}

pub const database = saved_state.Database<State>.new()

// Fails with 404 if there's no such story. Unlike `get`, this doesn't copy the row.
pub fn State.read_story<T: Owned>(self, id: Str, look: fn(Story) -> T fails Refusal) -> T {
  error.found(@stories.read(id, story => look(story)) catch refusal { fail refusal.to_error() })
}

pub fn State.change_story<T: Owned>(
  edit self,
  id: Str,
  change: fn(edit Story) -> T fails Refusal,
) -> T {
  var story = error.found(@stories.get(id))
  outcome = change(edit story) catch refusal { fail refusal.to_error() }
  @stories.put(id, story)
  outcome
}
