// These tests break each rule in `State.rules` on purpose. The routes never do, so nothing else
// would notice if a rule were weakened or removed.

test "only a member changes a story" {
  user_id = each("", "ann")
  var after = State {}, tx = saved_state.fake_tx(user_id, Moment.epoch())
  after.stories.insert("fire", Story { title: "Fire" })
  saved_state.run_rules(State {}, after, edit tx)
  expect (tx.broken_rule is none) == (user_id == "ann")
}
