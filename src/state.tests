// These tests break each rule in `State.rules` on purpose. The routes never do, so nothing else
// would notice if a rule were weakened or removed.
import ./sentence { Draft }

fn fire() -> Story { Story("Fire", [Draft { text: "Three died." }]) }

// Returns whether the rules let someone with this role turn one story into the other.
fn is_allowed(role: Role, was: Story?, now: Story?, user_id: Str = "ann") -> Bool {
  var before = State {}, after = State {}
  if was is some(story) { before.stories.put("fire", story) }
  if now is some(story) { after.stories.put("fire", story) }
  var tx = saved_state.fake_tx(user_id, Moment.epoch(), role.rank)
  saved_state.run_rules(before, after, edit tx)
  tx.broken_rule is none
}

test "only a member changes a story" {
  expect is_allowed(:reporter, none, fire())
  expect not is_allowed(:reporter, none, fire(), user_id: "")
}

test "only the desk deletes a story" {
  expect is_allowed(:desk, fire(), none) and not is_allowed(:reporter, fire(), none)
}

test "only the desk changes editions" {
  var with_brief = fire()
  with_brief.set_edition("brief", story.Edition { word_limit: 9 })
  expect is_allowed(:desk, fire(), with_brief) and not is_allowed(:reporter, fire(), with_brief)
}
