// Chooses the sentences that an edition keeps. A choice is a Bool for each sentence, by position.
import ./sentence { Priority }

// What trimming knows of a sentence. `needs` has positions, and they may form cycles.
pub data Piece { words: Size, priority: Priority, required: Bool, needs: List<Size> }

pub spec fn needs_exist(pieces: [Piece]) -> Bool {
  every piece in pieces {
    every need in piece.needs { need < pieces.size }
  }
}

// Whether a choice has all that its sentences depend on.
pub spec fn is_closed(pieces: [Piece], kept: [Bool]) -> Bool {
  kept.size == pieces.size and every at, piece in pieces {
    if kept[at] {
      every need in piece.needs { need < kept.size and kept[need] }
    }
  }
}

// Whether a choice could be printed, if there were room.
pub spec fn is_printable(pieces: [Piece], kept: [Bool]) -> Bool {
  is_closed(pieces, kept) and every at, piece in pieces {
    if piece.required { kept[at] }
  }
}

pub spec fn length(pieces: [Piece], kept: [Bool]) -> Int {
  range_list(0, pieces.size).sum(at => if kept.get(at) == true { pieces[at].words } else { 0 })
}

spec fn includes(larger: [Bool], smaller: [Bool]) -> Bool {
  larger.size == smaller.size and every at, is_kept in smaller {
    if is_kept { larger[at] }
  }
}

// Starts with the required sentences and what they need. Then it takes each other sentence, by
// priority and then from the top, if it fits along with what it needs. So the choice is only over
// the limit if the required sentences are, and then it has nothing else.
pub fn trim(pieces: [Piece], limit: Int) -> List<Bool> {
  require every piece in pieces {
    every need in piece.needs { need < pieces.size }
  }

  claim is_printable(pieces, result)

  var kept = List.filled(pieces.size, false)
  for at, piece in pieces {
    if piece.required { kept = with_needs(pieces, kept, at) }
  }

  for priority in 1..10 {
    for at, piece in pieces {
      if piece.priority != priority { continue }
      longer = with_needs(pieces, kept, at)
      if count_words(pieces, longer) <= limit { kept = longer }
    }
  }

  kept
}

// Adds a sentence to a choice, with all that it depends on, however indirectly.
fn with_needs(pieces: [Piece], kept: [Bool], added: Size) -> List<Bool> {
  proved require needs_exist(pieces) and is_closed(pieces, kept) and added < pieces.size
  claim is_closed(pieces, result) and includes(result, kept) and result[added]

  var grown = copy kept, waiting: List<Size> = [added]
  while waiting.pop() is some(next) {
    invariant includes(grown, kept) and every at in waiting { at < pieces.size }
    invariant grown[added] or waiting.has(added)
    invariant every at, piece in pieces {
      if grown[at] {
        every need in piece.needs { grown[need] or waiting.has(need) }
      }
    }

    if grown[next] { continue }
    grown[next] = true
    waiting.extend(pieces[next].needs)
  }

  grown
}

fn count_words(pieces: [Piece], kept: [Bool]) -> Int {
  require kept.size == pieces.size
  claim result == length(pieces, kept)

  var words = 0
  for at, piece in pieces {
    if kept[at] { words += piece.words }
  }

  words
}
