fn draft(text: prose.Wording, needs: sentence.Needs = []) -> Draft { Draft { text, needs } }

test "a new story's sentences may need later ones, but not missing ones" {
  story = Story("Fire", [draft("“It's out.”", [2]), draft("So said the chief.")])
  expect story.sentences.map(sentence => sentence.id) == [1, 2]

  missing = each(-1, 0, 2)
  expect Story("Fire", [draft("“It's out.”", [missing])]) fails :unknown_need(id) and id == missing
}

test "a story has at most 1,000 sentences" {
  expect Story("Fire", List.filled(1_000, draft("More."))).sentences.size == 1_000
  expect Story("Fire", List.filled(1_001, draft("More."))) fails :too_many_sentences
}
