// These tests break each rule in `State.rules` on purpose. The routes never do, so nothing else
// would notice if a rule were weakened or removed.
import ./sentence { Draft, Edit }

fn fire() -> Story { Story("Fire", [Draft { text: "Three died." }]) }

// Returns the rule that stops someone with this role from turning one story into the other.
fn broken_rule(role: Role, was: Story?, now: Story?, user_id: Str = "ann") -> Text? {
  var before = State {}, after = State {}
  if was is some(story) { before.stories.put("fire", story) }
  if now is some(story) { after.stories.put("fire", story) }
  var tx = saved_state.fake_tx(user_id, Moment.epoch(), role.rank)
  saved_state.run_rules(before, after, edit tx)
  (tx.broken_rule?.text()).map(line => copy Str(line))
}

fn is_allowed(role: Role, was: Story?, now: Story?, user_id: Str = "ann") -> Bool {
  broken_rule(role, was, now, user_id) is none
}

fn edited(take story: Story, change: Edit) -> Story {
  story.apply(1, change)
  story
}

test "only a member changes a story" {
  expect is_allowed(:reporter, none, fire())
  expect not is_allowed(:reporter, none, fire(), user_id: "")
}

test "only the desk deletes a story" {
  expect is_allowed(:desk, fire(), none) and not is_allowed(:reporter, fire(), none)
}

test "only the desk changes editions" {
  briefed = with_brief("Three died.", none)
  expect is_allowed(:desk, fire(), briefed) and not is_allowed(:reporter, fire(), briefed)
}

fn with_brief(lead: Wording, rewording: Wording?) -> Story {
  var fire_story = Story("Fire", [Draft { text: lead }])
  fire_story.set_edition("brief", story.Edition { word_limit: 9 })
  if rewording is some(text) { fire_story.reword("brief", 1, 1, text) }
  fire_story
}

test "only the desk writes or discards a rewording" {
  (plain, reworded) = (with_brief("Three died.", none), with_brief("Three died.", "3 dead."))
  expect is_allowed(:desk, plain, reworded) and is_allowed(:desk, reworded, plain)
  expect not is_allowed(:reporter, plain, reworded) and not is_allowed(:reporter, reworded, plain)
}

test "no rewording outlasts a correction" {
  reworded = with_brief("Three died.", "3 dead.")
  expect not is_allowed(:desk, reworded, with_brief("Four died.", "3 dead."))

  var corrected = copy reworded
  corrected.apply(1, Edit { revision: 1, text: "Four died." })
  expect is_allowed(:reporter, reworded, corrected)
}

test "nobody puts back an older sentence, or saves an edit of one over a newer one" {
  (role, rule) = (each(Role.all), "a sentence that changes gets a later revision")
  change = each(
    Edit { revision: 1 },
    Edit { revision: 1, text: "Four died." },
    Edit { revision: 1, priority: 1 },
    Edit { revision: 1, required: true },
    Edit { revision: 1, needs: [1] },
  )
  newer = edited(fire(), change)
  expect is_allowed(role, fire(), newer) and broken_rule(role, newer, fire()) == rule

  rival = edited(fire(), Edit { revision: 1 })
  expect broken_rule(role, newer, rival) == if newer == rival { none } else { some(rule) }
}

test "nobody puts back a story from before a sentence was added or removed" {
  (role, rule) = (each(Role.all), "a sentence's id is never used again")
  var longer = fire(), shorter = fire()
  _ = longer.add(Draft { text: "Roads are shut." }, before: 1)
  shorter.remove(1, revision: 1)
  expect is_allowed(role, fire(), longer) and broken_rule(role, longer, fire()) == rule
  expect is_allowed(role, fire(), shorter) and broken_rule(role, shorter, fire()) == rule
}
