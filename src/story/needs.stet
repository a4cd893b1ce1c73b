// Follows what a story's sentences need. None of this depends on an edition.
part of story

fn check_needs(needs: [Int], sentences: [Sentence]) {
  claim succeeds == every need in needs { sentences.any(sentence => sentence.id == need) }

  for need in needs {
    if not sentences.any(sentence => sentence.id == need) { fail Refusal.unknown_need(need) }
  }
}

pub fn Story.positions(self, ids: [Int]) -> List<Size> {
  claim @are_positions(result, ids)

  ids.map(id => @find(id) else panic("a story has all that its sentences need"))
}

// Whether the sentence at this position is required, or a required one depends on it.
fn Story.must_show(self, at: Size) -> Bool {
  require at < @sentences.size
  claim result == @is_essential(@sentences[at].id)

  // Lengths play no part in what's required.
  pieces = @sentences.map(sentence => Piece {
    words: 0,
    priority: sentence.priority,
    required: sentence.required,
    needs: @positions(sentence.needs),
  })

  kept = trim.required_choice(pieces)

  // Every choice has what's kept here, and what's kept here is one of the choices.
  proof kept_by_every_choice(self, pieces)
  proof left_out_by_one_choice(self, pieces, kept)

  kept[at]
}
