// Follows what a story's sentences need. None of this depends on an edition.
part of story

// Whether these ids include the required sentences, and all that any of them depends on.
pub spec fn Story.is_complete(self, ids: SpecSet<Int>) -> Bool {
  every sentence in @sentences {
    if ids.has(sentence.id) {
      every need in sentence.needs { ids.has(need) }
    } else {
      not sentence.required
    }
  }
}

// Whether no edition can do without this sentence.
pub spec fn Story.is_essential(self, id: Int) -> Bool {
  every ids: SpecSet<Int> {
    if @is_complete(ids) { ids.has(id) }
  }
}

pub spec fn Story.are_positions(self, places: [Size], ids: [Int]) -> Bool {
  places.size == ids.size and every i, id in ids { @sentences.get(places[i])?.id == id }
}

pub fn Story.positions(self, ids: [Int]) -> List<Size> {
  claim @are_positions(result, ids)

  ids.map(id => @find(id) else panic("a story has all that its sentences need"))
}

// Whether the sentence at this position is required, or a required one depends on it.
fn Story.must_show(self, at: Size) -> Bool {
  require at < @sentences.size
  claim result == @is_essential(@sentences[at].id)

  // Lengths play no part in what's required.
  pieces = @sentences.map(sentence => Piece {
    words: 0,
    priority: sentence.priority,
    required: sentence.required,
    needs: @positions(sentence.needs),
  })

  kept = trim.required_choice(pieces)

  // Every choice has what's kept here, and what's kept here is one of the choices.
  proof kept_by_every_choice(self, pieces)
  proof left_out_by_one_choice(self, pieces, kept)

  kept[at]
}

// Whether trimming is told which sentences are required, and what each one needs.
pub spec fn Story.has_same_needs(self, pieces: [Piece]) -> Bool {
  pieces.size == @sentences.size and every at, sentence in @sentences {
    pieces[at].required == sentence.required and @are_positions(pieces[at].needs, sentence.needs)
  }
}

// A sentence that trimming can't leave out is one that no edition can.
pub proof fn kept_by_every_choice(story: Story, pieces: [Piece]) {
  require story.has_same_needs(pieces)
  claim every at, sentence in story.sentences {
    story.is_essential(sentence.id)
      or any other: List<Bool> { trim.is_printable(pieces, other) and not other[at] }
  }

  prove every ids: SpecSet<Int> {
    if story.is_complete(ids) {
      trim.is_printable(pieces, story.sentences.map(sentence => ids.has(sentence.id)))
    }
  }
}

// And one that it can leave out isn't.
proof fn left_out_by_one_choice(story: Story, pieces: [Piece], kept: [Bool]) {
  require story.has_same_needs(pieces), trim.is_printable(pieces, kept)
  claim every at, sentence in story.sentences { kept[at] or not story.is_essential(sentence.id) }

  ids = SpecSet.of(story.sentences.map(sentence => sentence.id))
    .filter(id => story.find(id) is some(at) and kept.get(at) == true)
  prove every at, sentence in story.sentences { kept[at] == ids.has(sentence.id) }
  prove story.is_complete(ids)
}
