// These tests break each rule in `State.rules` on purpose. The routes never do, so nothing else
// would notice if a rule were weakened or removed.
import ./sentence { Draft, Edit }

fn fire() -> Story { Story("Fire", [Draft { text: "Three died." }]) }

// Returns whether the rules let someone with this role turn one story into the other.
fn is_allowed(role: Role, was: Story?, now: Story?, user_id: Str = "ann") -> Bool {
  var before = State {}, after = State {}
  if was is some(story) { before.stories.put("fire", story) }
  if now is some(story) { after.stories.put("fire", story) }
  var tx = saved_state.fake_tx(user_id, Moment.epoch(), role.rank)
  saved_state.run_rules(before, after, edit tx)
  tx.broken_rule is none
}

test "only a member changes a story" {
  expect is_allowed(:reporter, none, fire())
  expect not is_allowed(:reporter, none, fire(), user_id: "")
}

test "only the desk deletes a story" {
  expect is_allowed(:desk, fire(), none) and not is_allowed(:reporter, fire(), none)
}

test "only the desk changes editions" {
  briefed = with_brief("Three died.", none)
  expect is_allowed(:desk, fire(), briefed) and not is_allowed(:reporter, fire(), briefed)
}

fn with_brief(lead: Wording, rewording: Wording?) -> Story {
  var fire_story = Story("Fire", [Draft { text: lead }])
  fire_story.set_edition("brief", story.Edition { word_limit: 9 })
  if rewording is some(text) { fire_story.reword("brief", 1, 1, text) }
  fire_story
}

test "only the desk writes or discards a rewording" {
  (plain, reworded) = (with_brief("Three died.", none), with_brief("Three died.", "3 dead."))
  expect is_allowed(:desk, plain, reworded) and is_allowed(:desk, reworded, plain)
  expect not is_allowed(:reporter, plain, reworded) and not is_allowed(:reporter, reworded, plain)
}

test "no rewording outlasts a correction" {
  reworded = with_brief("Three died.", "3 dead.")
  expect not is_allowed(:desk, reworded, with_brief("Four died.", "3 dead."))

  var corrected = copy reworded
  corrected.apply(1, Edit { revision: 1, text: "Four died." })
  expect is_allowed(:reporter, reworded, corrected)
}
