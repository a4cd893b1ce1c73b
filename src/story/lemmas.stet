// The steps that tie what's essential in a story to what trimming keeps. None of this runs.
part of story

// A sentence that trimming can't leave out is one that no edition can.
pub proof fn kept_by_every_choice(story: Story, pieces: [Piece]) {
  require story.has_same_needs(pieces)
  claim every at, sentence in story.sentences {
    story.is_essential(sentence.id)
      or any other: List<Bool> { trim.is_printable(pieces, other) and not other[at] }
  }

  prove every ids: SpecSet<Int> {
    if story.is_complete(ids) {
      trim.is_printable(pieces, story.sentences.map(sentence => ids.has(sentence.id)))
    }
  }
}

// And one that it can leave out isn't.
proof fn left_out_by_one_choice(story: Story, pieces: [Piece], kept: [Bool]) {
  require story.has_same_needs(pieces), trim.is_printable(pieces, kept)
  claim every at, sentence in story.sentences { kept[at] or not story.is_essential(sentence.id) }

  ids = SpecSet.of(story.sentences.map(sentence => sentence.id))
    .filter(id => story.find(id) is some(at) and kept.get(at) == true)
  prove story.is_complete(ids)
}
