// These tests break each rule in `State.rules` on purpose. The routes never do, so nothing else
// would notice if a rule were weakened or removed.
import ./archive { Answer }
import ./prose { Wording }
import ./run { Approval, Run, Signature }
import ./sentence { Draft, Edit }

fn fire() -> Story { Story("Fire", [Draft { text: "Three died." }]) }

// Returns the rule that stops someone with this role from turning one story into the other.
fn broken_rule(role: Role, was: Story?, now: Story?, user_id: Str = "ann") -> Text? {
  var before = State {}, after = State {}
  if was is some(story) { before.stories.put("fire", story) }
  if now is some(story) { after.stories.put("fire", story) }
  rule_against(role, before, after, user_id)
}

fn rule_against(role: Role, before: State, after: State, user_id: Str = "ann") -> Text? {
  var tx = saved_state.fake_tx(user_id, Moment.epoch(), role.rank)
  saved_state.run_rules(before, after, edit tx)
  "{try tx.broken_rule?.text()}"
}

fn is_allowed(role: Role, was: Story?, now: Story?, user_id: Str = "ann") -> Bool {
  broken_rule(role, was, now, user_id) is none
}

fn edited(take story: Story, change: Edit) -> Story {
  story.apply(1, change)
  story
}

test "only a member changes a story" {
  expect is_allowed(:reporter, none, fire())
  expect not is_allowed(:reporter, none, fire(), user_id: "")
}

test "only the desk deletes a story" {
  expect is_allowed(:desk, fire(), none) and not is_allowed(:reporter, fire(), none)
}

test "only the desk changes editions" {
  briefed = with_brief("Three died.", none)
  expect is_allowed(:desk, fire(), briefed) and not is_allowed(:reporter, fire(), briefed)
  expect is_allowed(:desk, none, briefed) and not is_allowed(:reporter, none, briefed)
}

fn with_brief(lead: Wording, rewording: Wording?) -> Story {
  var fire_story = Story("Fire", [Draft { text: lead }])
  fire_story.set_edition("brief", story.Edition { word_limit: 9 })
  if rewording is some(text) { fire_story.reword("brief", 1, 1, text) }
  fire_story
}

test "only the desk writes or discards a rewording" {
  (plain, reworded) = (with_brief("Three died.", none), with_brief("Three died.", "3 dead."))
  expect is_allowed(:desk, plain, reworded) and is_allowed(:desk, reworded, plain)
  expect not is_allowed(:reporter, plain, reworded) and not is_allowed(:reporter, reworded, plain)
}

fn corrected_to_four(take story: Story) -> Story {
  edited(story, Edit { revision: 1, text: "Four died." })
}

test "only the desk settles a conflict, or rewords a sentence that's new" {
  rule = "only the desk writes or discards a rewording"
  in_conflict = corrected_to_four(with_brief("Three died.", "3 dead."))
  var revived = copy in_conflict, dropped = copy in_conflict, added = copy in_conflict
  revived.reword("brief", 1, 2, "3 dead.")
  dropped.drop_desk_words("brief", 1)
  id = added.add(Draft { text: "Roads are shut." })
  added.reword("brief", id, 1, "Roads shut.")
  var added_in_conflict = copy added
  added_in_conflict.apply(id, Edit { revision: 1, text: "Roads are open." })
  for now in [revived, dropped, added, added_in_conflict] {
    expect is_allowed(:desk, in_conflict, now) and broken_rule(:reporter, in_conflict, now) == rule
  }
}

test "not even the desk makes a correction that loses, alters or invents a conflict" {
  (role, rule) = (each(Role.all), "a correction raises conflicts, and no other edit does")
  (plain, reworded) = (with_brief("Three died.", none), with_brief("Three died.", "3 dead."))
  in_conflict = corrected_to_four(reworded)
  expect is_allowed(role, reworded, in_conflict)
  expect broken_rule(role, reworded, corrected_to_four(plain)) == rule
  expect broken_rule(role, reworded, corrected_to_four(with_brief("Three died.", "3 die."))) == rule
  expect broken_rule(role, reworded, corrected_to_four(with_brief("Two died.", "3 dead."))) == rule
  expect broken_rule(role, plain, in_conflict) == rule

  again = Edit { revision: 2, text: "Five died." }
  expect is_allowed(role, in_conflict, edited(in_conflict, again))
  expect broken_rule(role, in_conflict, edited(corrected_to_four(plain), again)) == rule
  expect broken_rule(:desk, corrected_to_four(plain), in_conflict) == rule
}

test "no rewording outlasts a correction" {
  reworded = with_brief("Three died.", "3 dead.")
  expect broken_rule(:desk, reworded, with_brief("Four died.", "3 dead."))
    == "no rewording outlasts a correction"

  var corrected = copy reworded
  corrected.apply(1, Edit { revision: 1, text: "Four died." })
  expect is_allowed(:reporter, reworded, corrected)
}

test "nobody puts back an older sentence, or saves an edit of one over a newer one" {
  (role, rule) = (each(Role.all), "a sentence that changes gets a later revision")
  change = each(
    Edit { revision: 1 },
    Edit { revision: 1, text: "Four died." },
    Edit { revision: 1, priority: 1 },
    Edit { revision: 1, required: true },
    Edit { revision: 1, needs: [1] },
  )
  newer = edited(fire(), change)
  expect is_allowed(role, fire(), newer) and broken_rule(role, newer, fire()) == rule

  rival = edited(fire(), Edit { revision: 1 })
  expect broken_rule(role, newer, rival) == if newer == rival { none } else { some(rule) }
}

test "nobody puts back a story from before a sentence was added or removed" {
  (role, rule) = (each(Role.all), "a sentence's id is never used again")
  var longer = fire(), shorter = fire()
  _ = longer.add(Draft { text: "Roads are shut." }, before: 1)
  shorter.remove(1, revision: 1)
  expect is_allowed(role, fire(), longer) and broken_rule(role, longer, fire()) == rule
  expect is_allowed(role, fire(), shorter) and broken_rule(role, shorter, fire()) == rule
}

test "the rules follow a sentence wherever the change has moved it" {
  var original = Story("Fire", List.filled(5, Draft { text: "More." }))
  (id, before) = (each(1..=5), each(some(1), some(3), none))
  var newer = copy original
  newer.apply(id, Edit { revision: 1, text: "Less." })
  original.move(id, before)
  expect is_allowed(:reporter, original, newer)
  expect broken_rule(:reporter, newer, original) == "a sentence that changes gets a later revision"
}

fn dockside(road_rewording: Wording?) -> Story {
  var fire_story = Story("Dock fire", [
    Draft { text: "A fire at a dockside warehouse killed three people.", required: true },
    Draft { text: "Quay Road stays shut until Monday." },
    Draft { text: "Police are investigating." },
  ])
  fire_story.set_edition("web", story.Edition { word_limit: none })
  fire_story.set_edition("brief", story.Edition { word_limit: 10 })
  fire_story.reword("brief", 1, 1, "Fire kils three.")
  if road_rewording is some(text) { fire_story.reword("brief", 2, 1, text) }
  fire_story
}

fn with_road_swapped(take story: Story) -> Story {
  story.remove(2, revision: 1)
  _ = story.add(Draft { text: "Quay Road reopens on Friday." })
  story
}

test "nobody swaps a reworded sentence for a new one without raising a conflict" {
  (role, reworded) = (each(Role.all), dockside("Quay Road shut."))
  expect broken_rule(role, reworded, with_road_swapped(dockside(none)))
    == "a removal raises conflicts that keep the desk's words"
  expect is_allowed(role, reworded, with_road_swapped(reworded))
}

// Sentence 1 is corrected to each of these texts in turn, and then removed.
fn removed_after(take story: Story, corrections: [Wording]) -> Story {
  for at, text in corrections { story.apply(1, Edit { revision: at + 1, text }) }
  story.remove(1, revision: corrections.size + 1)
  story
}

test "not even the desk makes a removal that loses, alters or invents a conflict" {
  (role, rule) = (each(Role.all), "a removal raises conflicts that keep the desk's words")
  corrections: List<Wording> = List.filled(each(0, 1), "Four died.")
  var plain = with_brief("Three died.", none), reworded = with_brief("Three died.", "3 dead.")
  orphaned = removed_after(reworded, corrections)
  wrong = [
    removed_after(plain, corrections),
    removed_after(with_brief("Three died.", "3 die."), corrections),
    removed_after(with_brief("Two died.", "3 dead."), corrections),
    removed_after(reworded, corrections + ["Five died."]),
  ]

  for text in corrections {
    plain.apply(1, Edit { revision: 1, text })
    reworded.apply(1, Edit { revision: 1, text })
  }

  expect is_allowed(role, reworded, orphaned)
  expect broken_rule(role, plain, orphaned) == rule
  for now in wrong { expect broken_rule(role, reworded, now) == rule }

  // Nor is one altered or invented later.
  for was in wrong { expect broken_rule(role, was, orphaned) == rule }
}

test "only the desk settles a removed sentence's conflict" {
  orphaned = removed_after(with_brief("Three died.", "3 dead."), [])
  var settled = copy orphaned
  settled.drop_desk_words("brief", 1)
  expect is_allowed(:desk, orphaned, settled)
  expect broken_rule(:reporter, orphaned, settled) == "only the desk writes or discards a rewording"
}

fn with_cut(take story: Story, id: Int = 1) -> Story {
  story.cut("brief", id)
  story
}

test "only the desk makes or lifts a cut, though anyone may remove its sentence" {
  (plain, rule) = (with_brief("Three died.", none), "only the desk makes or lifts a cut")
  var longer = copy plain
  added = longer.add(Draft { text: "Roads are shut." })
  for (was, now) in [
    (plain, with_cut(plain)),
    (with_cut(plain), plain),
    (plain, with_cut(longer, added)),
  ] {
    expect is_allowed(:desk, was, now) and broken_rule(:reporter, was, now) == rule
  }

  expect is_allowed(:reporter, with_cut(plain), removed_after(with_cut(plain), []))
}

test "not even the desk makes a correction that loses or invents a cut" {
  (plain, rule) = (with_brief("Three died.", none), "a sentence that's edited keeps its cuts")
  expect is_allowed(each(Role.all), with_cut(plain), corrected_to_four(with_cut(plain)))
  expect broken_rule(:desk, with_cut(plain), corrected_to_four(plain)) == rule
  expect broken_rule(:desk, plain, corrected_to_four(with_cut(plain))) == rule
}

const by_dee = Signature { by: "dee", at: Moment.epoch() }

fn holding(story: Story) -> State {
  var state = State {}
  state.stories.put("fire", story)
  state
}

fn with_run(before: State, lead: Wording) -> State {
  var state = copy before
  _ = state.archive.add_run(
    "fire",
    Run(with_brief(lead, none), "brief", Approval { title: "Fire", text: lead }, by_dee),
  )
  state
}

test "only the desk records a run" {
  unrun = holding(with_brief("Three died.", none))
  ran = with_run(unrun, "Three died.")
  expect rule_against(:desk, unrun, ran) is none
  expect rule_against(:reporter, unrun, ran) == "only the desk records a run"
}

// The brief has run with three dead, and the master now says four.
fn owing_correction() -> State {
  with_run(holding(corrected_to_four(with_brief("Three died.", none))), "Three died.")
}

fn with_note(before: State, master: Wording, note: prose.NoteText = "Page 2") -> State {
  var state = copy before
  answer = Answer { edition: "brief", sentence: 1, corrected: master, note }
  state.archive.add_note("fire", with_brief(master, none), answer, by_dee)
  state
}

test "only the desk notes a correction" {
  noted = with_note(owing_correction(), "Four died.")
  expect rule_against(:desk, owing_correction(), noted) is none
  expect rule_against(:reporter, owing_correction(), noted) == "only the desk notes a correction"
}

test "not even the desk alters or drops a run" {
  (role, rule) = (each(Role.desk, Role.admin), "a run stays as it is until its story is deleted")
  ran = with_run(holding(with_brief("Three died.", none)), "Three died.")
  var dropped = copy ran
  dropped.archive.remove_story("fire", with_brief("Three died.", none))
  expect rule_against(role, ran, dropped) == rule
  expect rule_against(role, ran, with_run(dropped, "Four died.")) == rule
}

test "not even the desk alters or drops a note" {
  (role, rule) = (each(Role.desk, Role.admin), "a note stays as it is until its story is deleted")
  noted = with_note(owing_correction(), "Four died.")
  var cleared = copy noted
  cleared.archive.remove_story("fire", with_brief("Four died.", none))
  dropped = with_run(cleared, "Three died.")
  expect rule_against(role, noted, dropped) == rule
  expect rule_against(role, noted, with_note(dropped, "Four died.", "Page 3")) == rule
}

test "a story is only deleted once nothing is due, and along with its runs and notes" {
  (owing, noted) = (owing_correction(), with_note(owing_correction(), "Four died."))
  var early = copy owing, untidy = copy noted
  early.stories.remove("fire")
  early.archive.remove_story("fire", with_brief("Three died.", none))
  expect rule_against(:desk, owing, early) == "a story isn't deleted while a correction is due"

  untidy.stories.remove("fire")
  expect rule_against(:desk, noted, untidy) == "a story's runs and notes go with it"
  untidy.archive.remove_story("fire", with_brief("Four died.", none))
  expect rule_against(:desk, noted, untidy) is none
}
