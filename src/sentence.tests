fn reworded() -> Sentence {
  var sentence = Sentence(1, Draft { text: "Three people died." })
  sentence.reword("brief", 1, "Three died.")
  sentence
}

test "a conflict lasts through later corrections, even one that restores the old text" {
  var sentence = reworded()
  sentence.apply(Edit { revision: 1, text: "Four people died." })
  sentence.apply(Edit { revision: 2, text: each("Five people died.", "Three people died.") })
  expect sentence.rewordings.is_empty()
  expect sentence.conflicts["brief"]
    == Conflict { rewording: "Three died.", source: "Three people died." }
}

test "an edit that leaves the text as it was raises no conflict" {
  var sentence = reworded()
  sentence.apply(Edit { revision: 1, text: "Three people died.", priority: 1 })
  expect sentence.rewordings["brief"] == "Three died." and sentence.conflicts.is_empty()
}

test "settling one edition's conflict leaves another's" {
  var sentence = reworded()
  for name in ["alert", "radio"] { sentence.reword(name, 1, "3 dead.") }
  sentence.apply(Edit { revision: 1, text: "Four people died." })
  sentence.reword("alert", 2, "4 dead.")
  sentence.drop_desk_words("radio")
  expect sentence.conflicts.keys() == ["brief"] and sentence.rewordings.keys() == ["alert"]
}
