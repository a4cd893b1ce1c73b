import random

fn piece(words: Size, priority: Priority = 5, needs: List<Size> = []) -> Piece {
  Piece { words, priority, required: false, needs }
}

fn required(words: Size, needs: List<Size> = []) -> Piece {
  Piece { words, priority: 9, required: true, needs }
}

expect trim([], 0) == []

test "the more important sentence stays, and then the earlier one" {
  expect trim([piece(3, 5), piece(3, 1)], 5) == [false, true]
  expect trim([piece(3), piece(3)], 5) == [true, false]
  expect trim([piece(3), piece(3)], 6) == [true, true]
}

test "a quotation brings its speaker, or goes and leaves room for less important sentences" {
  pieces = [piece(4, 9), piece(4, 1, [0]), piece(5, 5)]
  expect trim(pieces, 8) == [true, true, false]
  expect trim(pieces, 7) == [false, false, true]
}

test "sentences that need each other stay or go together" {
  pieces = [piece(2, 1, [1]), piece(2, 9, [2]), piece(2, 9, [0, 2])]
  expect trim(pieces, 6) == [true, true, true] and trim(pieces, 5) == [false, false, false]
}

test "required sentences and their needs stay, and nothing joins them over the limit" {
  expect trim([piece(4), required(4, [0]), piece(1, 1)], each(0, 7, 8)) == [true, true, false]
}

fn cut(one: Piece) -> Piece { Piece { ..one, is_cut: true } }

test "a cut sentence gives its room to others, and takes out all that depend on it" {
  expect trim([cut(piece(3, 1)), piece(3, 9)], each(3, 6)) == [false, true]
  expect trim([cut(piece(1)), piece(1, 1, [0]), piece(1, 1, [1]), piece(1)], 9)
    == [false, false, false, true]
  expect trim([piece(1), cut(piece(1, 1, [0]))], 9) == [true, false]
}

test "a cut sentence stays if it's required, or a required one depends on it" {
  expect trim([cut(required(2)), piece(1, 1, [0])], 9) == [true, true]
  expect trim([cut(piece(2)), piece(2, 5, [0]), required(2, [1])], each(1, 9)) == [true, true, true]
}

// Tries every subset. Of those that may be printed, fit, and have no cut sentence that another does
// without, the best is the one that has the most important sentence on which any two differ.
fn best_subset(pieces: [Piece], limit: Int) -> List<Bool>? {
  ranking = List.filled_by(pieces.size, at => at).sorted_by(at => (pieces[at].priority, at))
  subsets = List.filled_by(1 << pieces.size, bits => {
    List.filled_by(pieces.size, at => ((bits >> at) & 1) == 1)
  })

  printable = subsets.filter(kept => {
    for at, one in pieces {
      if one.required and not kept[at] { return false }
      if kept[at] and one.needs.any(need => not kept[need]) { return false }
    }

    true
  })

  allowed = printable.filter(kept => {
    var words = 0
    for at, one in pieces {
      if kept[at] and one.is_cut and printable.any(other => not other[at]) { return false }
      if kept[at] { words += one.words }
    }

    words <= limit
  })

  allowed.max_by(kept => ranking.map(at => kept[at]))
}

test "trimming picks the best of all subsets" (seed: u64) {
  var rng = random.new(seed)
  (size, has_cuts) = (rng.below(9), each(false, true))
  pieces = List.filled_by(size, _ => Piece {
    words: 1 + rng.below(6),
    priority: 1 + 4 * rng.below(3),
    required: rng.below(6) == 0,
    needs: List.filled_by(rng.below(3), _ => rng.below(size)),
    is_cut: has_cuts and rng.below(4) == 0,
  })

  limit = rng.below(30)
  kept = trim(pieces, limit)
  fitting = if count_words(pieces, kept) <= limit { some(kept) } else { none }
  expect fitting == best_subset(pieces, limit)
}
