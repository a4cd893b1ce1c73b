// Chooses the sentences that an edition keeps. A choice is a Bool for each sentence, by position.
import ./sentence { Priority }

// What trimming knows of a sentence. `needs` has positions, and they may form cycles.
pub data Piece {
  words: Size,
  priority: Priority,
  required: Bool,
  needs: List<Size>,
  is_cut: Bool = false,
}

pub spec fn needs_exist(pieces: [Piece]) -> Bool {
  every piece in pieces {
    every need in piece.needs { need < pieces.size }
  }
}

// Whether a choice has all that its sentences depend on.
pub spec fn is_closed(pieces: [Piece], kept: [Bool]) -> Bool {
  kept.size == pieces.size and every at, piece in pieces {
    if kept[at] {
      every need in piece.needs { need < kept.size and kept[need] }
    }
  }
}

// Whether a choice could be printed, if there were room.
pub spec fn is_printable(pieces: [Piece], kept: [Bool]) -> Bool {
  is_closed(pieces, kept) and every at, piece in pieces {
    if piece.required { kept[at] }
  }
}

pub spec fn length(pieces: [Piece], kept: [Bool]) -> Int {
  range_list(0, pieces.size).sum(at => if kept.get(at) == true { pieces[at].words } else { 0 })
}

spec fn includes(larger: [Bool], smaller: [Bool]) -> Bool {
  larger.size == smaller.size and every at, is_kept in smaller {
    if is_kept { larger[at] }
  }
}

spec fn is_ahead(pieces: [Piece], one: Int, priority: Int, at: Int) -> Bool {
  pieces.get(one) is some(piece)
    and (piece.priority < priority or (piece.priority == priority and one < at))
}

// Whether `other` is printable, and has each kept sentence that ranks ahead of this priority and
// position.
pub spec fn keeps_those_ahead(
  pieces: [Piece],
  other: [Bool],
  kept: [Bool],
  priority: Int,
  at: Int,
) -> Bool {
  is_printable(pieces, other) and kept.size == other.size and every one, is_kept in kept {
    if is_kept and is_ahead(pieces, one, priority, at) { other[one] }
  }
}

// Whether `other` has a cut sentence that `kept` leaves out.
pub spec fn undoes_cut(pieces: [Piece], other: [Bool], kept: [Bool]) -> Bool {
  any at, piece in pieces {
    piece.is_cut and other.get(at) == true and kept.get(at) == false
  }
}

// Whether a sentence could only fit by pushing out a required one, or a kept one that's ahead of
// it, or by bringing back one that's cut.
pub spec fn has_no_room(pieces: [Piece], kept: [Bool], at: Int, limit: Int) -> Bool {
  pieces.get(at) is some(piece) and every other: List<Bool> {
    if keeps_those_ahead(pieces, other, kept, piece.priority, at) and other[at] {
      length(pieces, other) > limit or undoes_cut(pieces, other, kept)
    }
  }
}

// Starts with the required sentences and what they need, even if they're cut. Then it takes each
// other sentence, by priority and then from the top, if it fits along with what it needs, and that
// adds nothing that's cut. So the choice is only over the limit if the required sentences are, and
// then it has nothing else.
pub fn trim(pieces: [Piece], limit: Int) -> List<Bool> {
  require every piece in pieces {
    every need in piece.needs { need < pieces.size }
  }

  claim is_printable(pieces, result)

  // It's only over the limit if every choice is.
  claim every other: List<Bool> {
    if is_printable(pieces, other) and length(pieces, other) <= limit {
      length(pieces, result) <= limit
    }
  }

  // If it's over the limit, it has only what every choice has.
  claim if length(pieces, result) > limit {
    every other: List<Bool> {
      if is_printable(pieces, other) { includes(other, result) }
    }
  }

  // It only has a cut sentence if every choice does.
  claim every at, piece in pieces {
    if piece.is_cut and result[at] {
      every other: List<Bool> {
        if is_printable(pieces, other) { other[at] }
      }
    }
  }

  // Nothing is left out that could have been kept.
  claim every at, is_kept in result { is_kept or has_no_room(pieces, result, at, limit) }

  var kept = required_choice(pieces)
  spec least = kept

  for priority in 1..10 {
    for at, piece in pieces {
      // Whatever joins the required sentences fits.
      invariant is_printable(pieces, kept) and (kept == least or length(pieces, kept) <= limit)

      // None of it is cut.
      invariant not undoes_cut(pieces, kept, least)

      // Each kept sentence is required, has had its turn, or is needed by one of those.
      invariant every other: List<Bool> {
        if keeps_those_ahead(pieces, other, kept, priority, at) { includes(other, kept) }
      }

      invariant every one, is_kept in kept {
        if not is_kept and is_ahead(pieces, one, priority, at) {
          has_no_room(pieces, kept, one, limit)
        }
      }

      if piece.priority != priority { continue }
      longer = with_needs(pieces, kept, at)

      // If this is over the limit, every choice that includes it is too.
      prove every other: List<Bool> {
        if includes(other, longer) { length(pieces, other) >= length(pieces, longer) }
      }

      if count_words(pieces, longer) <= limit and not adds_cut(pieces, kept, longer) {
        kept = longer
      }
    }
  }

  kept
}

pub fn required_choice(pieces: [Piece]) -> List<Bool> {
  proved require needs_exist(pieces)
  claim is_printable(pieces, result)
  claim every other: List<Bool> {
    if is_printable(pieces, other) { includes(other, result) }
  }

  var kept = List.filled(pieces.size, false)
  for at, piece in pieces {
    if piece.required { kept = with_needs(pieces, kept, at) }
  }

  kept
}

// Adds a sentence to a choice, with all that it depends on, however indirectly.
fn with_needs(pieces: [Piece], kept: [Bool], added: Size) -> List<Bool> {
  proved require needs_exist(pieces) and is_closed(pieces, kept) and added < pieces.size
  claim is_closed(pieces, result) and includes(result, kept) and result[added]

  // It adds nothing that it doesn't have to.
  claim every other: List<Bool> {
    if is_closed(pieces, other) and includes(other, kept) and other[added] {
      includes(other, result)
    }
  }

  var grown = copy kept, waiting: List<Size> = [added]
  while waiting.pop() is some(next) {
    invariant includes(grown, kept) and every at in waiting { at < pieces.size }
    invariant grown[added] or waiting.has(added)
    invariant every at, piece in pieces {
      if grown[at] {
        every need in piece.needs { grown[need] or waiting.has(need) }
      }
    }

    invariant every other: List<Bool> {
      if is_closed(pieces, other) and includes(other, kept) and other[added] {
        includes(other, grown) and every at in waiting { other[at] }
      }
    }

    if grown[next] { continue }
    grown[next] = true
    waiting.extend(pieces[next].needs)
  }

  grown
}

fn adds_cut(pieces: [Piece], kept: [Bool], longer: [Bool]) -> Bool {
  require kept.size == pieces.size, longer.size == pieces.size
  claim result == undoes_cut(pieces, longer, kept)

  any at, piece in pieces { piece.is_cut and longer[at] and not kept[at] }
}

fn count_words(pieces: [Piece], kept: [Bool]) -> Int {
  require kept.size == pieces.size
  claim result == length(pieces, kept)

  var words = 0
  for at, piece in pieces {
    if kept[at] { words += piece.words }
  }

  words
}

// If there's room for everything, a sentence is only left out because of a cut.
pub proof fn room_for_all(pieces: [Piece], kept: [Bool], other: [Bool], limit: Int) {
  require is_printable(pieces, kept),
    is_printable(pieces, other),
    not undoes_cut(pieces, other, kept)
  require length(pieces, pieces.map(_ => true)) <= limit
  require every at, is_kept in kept { is_kept or has_no_room(pieces, kept, at, limit) }
  claim includes(kept, other)

  // Keeping both is a choice that fits, so nothing in `other` lacked room.
  both = range_list(0, pieces.size).map(at => kept[at] or other[at])
  prove is_printable(pieces, both) and not undoes_cut(pieces, both, kept)
}
