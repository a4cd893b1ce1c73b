// How a story's sentences may change, whoever changes them. These rules are checked as a change is
// saved, and are also proved of every route.
part of state

fn check_sentences(before: State, after: State, edit tx: Tx) {
  none_stale = all_edits(before, after, ends_stale_rewordings)
  kept_none_stale = tx.keeps_rule("no rewording outlasts a correction", none_stale)
  proved require kept_none_stale

  conflicts_right = all_edits(before, after, raises_right_conflicts)
  kept_conflicts_right =
    tx.keeps_rule("a correction raises conflicts, and no other edit does", conflicts_right)
  proved require kept_conflicts_right

  orphans_right = all_edits(before, after, raises_right_orphans)
  kept_orphans_right =
    tx.keeps_rule("a removal raises conflicts that keep the desk's words", orphans_right)
  proved require kept_orphans_right

  revisions_rise = all_edits(before, after, raises_revisions)
  kept_revisions_rise =
    tx.keeps_rule("a sentence that changes gets a later revision", revisions_rise)
  proved require kept_revisions_rise

  cuts_stay = all_edits(before, after, keeps_cuts_through_edits)
  kept_cuts = tx.keeps_rule("a sentence that's edited keeps its cuts", cuts_stay)
  proved require kept_cuts

  ids_are_new = all_edits(before, after, reuses_no_id)
  kept_ids_are_new = tx.keeps_rule("a sentence's id is never used again", ids_are_new)
  proved require kept_ids_are_new
}

// Tests each story that was edited, as opposed to added or deleted.
fn all_edits(before: State, after: State, rule: fn(Story, Story) -> Bool) -> Bool {
  after.stories.all_changes(before.stories, (_, was, now) => {
    rule(was else return true, now else return true)
  })
}

// Tests each sentence that a story had before, and still has.
fn all_sentences(before: Story, after: Story, rule: fn(Sentence, Sentence) -> Bool) -> Bool {
  every at, was in before.sentences {
    if after.find_near(was.id, at) is some(found) {
      rule(was, after.sentences[found])
    } else {
      true
    }
  }
}

fn ends_stale_rewordings(before: Story, after: Story) -> Bool {
  claim if is_fair_change(before, after) { result }

  all_sentences(before, after, (was, now) => now.rewordings.is_empty() or now.text == was.text)
}

fn raises_right_conflicts(before: Story, after: Story) -> Bool {
  claim if is_fair_change(before, after) { result }

  all_sentences(before, after, has_right_conflicts)
}

// A correction adds a conflict for each rewording and keeps the rest, so the desk can't settle one
// in the same change. Any other change can only take conflicts away.
fn has_right_conflicts(was: Sentence, now: Sentence) -> Bool {
  claim if sentence.may_become(was, now) { result }

  if now.text == was.text {
    return every edition, conflict in now.conflicts { was.conflicts.get(edition) == conflict }
  }

  (every edition, rewording in was.rewordings {
    now.conflicts.get(edition) == Conflict { rewording, source: was.text }
  })
    and (every edition, conflict in was.conflicts { now.conflicts.get(edition) == conflict })
    and every edition, _ in now.conflicts {
      was.rewordings.has(edition) or was.conflicts.has(edition)
    }
}

// A removal keeps all of the desk's words, so the desk can't settle one in the same change. Any
// other change can only take orphans away.
fn raises_right_orphans(before: Story, after: Story) -> Bool {
  claim if orphans_follow_removals(before, after) { result }

  none_lost = every at, was in before.sentences {
    after.find_near(was.id, at) is not none or has_orphans_of(was, after)
  }

  none_lost and every key, orphan in after.orphans {
    (edition, id) = key
    before.orphans.get(key) == orphan
      or (before.find(id) is some(at) and before.sentences[at].has_desk_words(edition))
  }
}

fn has_orphans_of(was: Sentence, story: Story) -> Bool {
  (every edition, rewording in was.rewordings {
    story.orphans.get((edition, was.id))
      == Orphan { conflict: Conflict { rewording, source: was.text }, revision: was.revision }
  })
    and every edition, conflict in was.conflicts {
      story.orphans.get((edition, was.id)) == Orphan { conflict, revision: was.revision }
    }
}

fn raises_revisions(before: Story, after: Story) -> Bool {
  claim if is_fair_change(before, after) { result }

  all_sentences(
    before,
    after,
    (was, now) => now.revision > was.revision or is_same_revision(was, now),
  )
}

fn is_same_revision(was: Sentence, now: Sentence) -> Bool {
  now.revision == was.revision
    and now.text == was.text
    and now.priority == was.priority
    and now.required == was.required
    and now.needs == was.needs
}

fn keeps_cuts_through_edits(before: Story, after: Story) -> Bool {
  claim if is_fair_change(before, after) { result }

  all_sentences(
    before,
    after,
    (was, now) => now.revision == was.revision or now.cut_from == was.cut_from,
  )
}

fn reuses_no_id(before: Story, after: Story) -> Bool {
  claim if is_fair_change(before, after) { result }

  after.last_id >= before.last_id and every at, now in after.sentences {
    now.id > before.last_id or before.find_near(now.id, at) is not none
  }
}
