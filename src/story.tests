fn draft(text: prose.Wording, needs: sentence.Needs = []) -> Draft { Draft { text, needs } }

test "a new story's sentences may need later ones, but not missing ones" {
  story = Story("Fire", [draft("“It's out.”", [2]), draft("So said the chief.")])
  expect story.sentences.map(sentence => sentence.id) == [1, 2]

  missing = each(-1, 0, 2)
  expect Story("Fire", [draft("“It's out.”", [missing])]) fails :unknown_need(id) and id == missing
}

test "a story has at most 1,000 sentences" {
  var story = Story("Fire", List.filled(1_000, draft("More.")))
  expect story.add(draft("More.")) fails :too_many_sentences
  expect Story("Fire", List.filled(1_001, draft("More."))) fails :too_many_sentences
}

fn quoted() -> Story {
  Story("Fire", [draft("Three died."), draft("The chief spoke."), draft("“It's out.”", [2])])
}

fn Story.ids(self) -> List<Int> { @sentences.map(sentence => sentence.id) }

test "a sentence is added at the end, or in front of another" {
  var story = quoted()
  expect story.add(draft("Last.")) == 4 and story.add(draft("First."), before: 1) == 5
  expect story.ids() == [5, 1, 2, 3, 4]
  expect story.add(draft("Lost."), before: 9) fails :no_such_sentence(9)
  expect story.add(draft("Lost.", [9])) fails :unknown_need(9)
}

test "a sentence moves in either direction" {
  (id, before, order) = each(
    (1, some(3), [2, 1, 3]),
    (3, some(1), [3, 1, 2]),
    (2, some(2), [1, 2, 3]),
    (1, none, [2, 3, 1]),
  )
  var story = quoted()
  story.move(id, before)
  expect story.ids() == order
}

test "an edit changes only the fields that it names" {
  var story = quoted()
  story.apply(3, Edit { revision: 1, priority: 1, required: true })
  story.apply(3, Edit { revision: 2, text: "“It's over.”" })
  quote = story.sentences[2]
  expect quote.text == "“It's over.”" and quote.priority == 1 and quote.required
  expect quote.needs == [2] and quote.revision == 3
  expect story.apply(3, Edit { revision: 3, needs: [9] }) fails :unknown_need(9)
}

test "a sentence that has changed since it was seen isn't edited or removed" {
  var story = quoted()
  story.apply(1, Edit { revision: 1, text: "Four died." })
  expect story.apply(1, Edit { revision: 1, text: "Three people died." }) fails :stale_revision(2)
  expect story.remove(1, revision: 1) fails :stale_revision(2)
}

test "under a rewording, an edit's other fields are accepted, and an old revision is reported first" {
  var story = quoted()
  story.set_edition("brief", Edition { word_limit: 5 })
  story.reword("brief", 1, 1, "3 dead.")
  story.apply(1, Edit { revision: 1, priority: 1 }, made_in: "brief")
  expect story.apply(1, Edit { revision: 1, text: "Three died." }, "brief") fails :stale_revision(2)
  expect story.apply(1, Edit { revision: 2, text: "Three died." }, "brief") fails :stays_hidden
}

test "of an edit's faults, the one that's reported is the first in this order" {
  var story = quoted()
  story.set_edition("brief", Edition { word_limit: 5 })
  story.reword("brief", 1, 1, "3 dead.")
  wrong = Edit { revision: 2, replaces: "3 dead.", text: "Three died.", needs: [9] }
  expect story.apply(9, wrong, "brief") fails :no_such_sentence(9)
  expect story.apply(1, wrong, "brief") fails :unknown_need(9)
  expect story.apply(1, Edit { ..wrong, needs: none }, "brief") fails :stale_revision(1)
  expect story.apply(1, Edit { ..wrong, needs: none, revision: 1 }, "brief") fails :wrong_source
}

test "a sentence stays while another needs it, and its id isn't used again" {
  var story = quoted()
  expect story.remove(2, revision: 1) fails :still_needed(3)
  story.remove(3, revision: 1)
  story.remove(2, revision: 1)
  expect story.add(draft("More.")) == 4 and story.ids() == [1, 4]
}

test "a story has at most 20 editions, whose limits can still change" {
  var story = quoted()
  for n in 0..20 { story.set_edition("e{n}", Edition { word_limit: none }) }
  expect story.set_edition("e20", Edition { word_limit: none }) fails :too_many_editions
  story.set_edition("e0", Edition { word_limit: 5 })
  expect story.edition("e0").word_limit == 5
}

fn full_of_rewordings() -> Story {
  var story = Story("Fire", List.filled(501, draft("More.")))
  for name in ["a", "b"] {
    story.set_edition(name, Edition { word_limit: none })
    for id in 1..=500 { story.reword(name, id, 1, "Less.") }
  }

  story
}

test "a story has at most 1,000 rewordings, which can still be corrected and settled" {
  var story = full_of_rewordings()
  story.apply(1, Edit { revision: 1, text: "Most." })
  expect story.reword("a", 501, 1, "Less.") fails :too_many_rewordings
  story.reword("a", 1, 2, "Least.")
}

test "a removed sentence's conflicts count toward that limit, which never stops a removal" {
  var story = full_of_rewordings()
  story.remove(1, revision: 1)
  expect story.reword("a", 501, 1, "Less.") fails :too_many_rewordings
  story.drop_desk_words("b", 1)
  story.reword("a", 501, 1, "Less.")
  expect story.reword("b", 501, 1, "Less.") fails :too_many_rewordings
}
