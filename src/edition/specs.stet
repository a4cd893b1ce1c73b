// The terms that the claims in edition.stet use. None of this runs.
part of edition

spec fn shows(lines: [Line], id: Int) -> Bool {
  any shown in lines { shown.id == id }
}

spec fn ids_of(lines: [Line]) -> SpecSet<Int> {
  claim every id: Int { result.has(id) == shows(lines, id) }

  SpecSet.of(lines.map(line => line.id))
}

spec fn words_in(lines: [Line], ids: SpecSet<Int>) -> Int {
  lines.sum(line => if ids.has(line.id) { line.words } else { 0 })
}

spec fn lines_in(view: View) -> [Line] {
  match view {
    :fits(fitted) => fitted.sentences
    :too_long(report) => report.required_sentences
  }
}

// Whether these ids include the sentence at this position, and each shown one that ranks ahead of
// it, by being more important, or as important and nearer the top.
spec fn adds_to_those_ahead(story: Story, ids: SpecSet<Int>, shown: [Line], at: Int) -> Bool {
  story.sentences.get(at) is some(added)
    and ids.has(added.id)
    and every other_at, other in story.sentences {
      is_ahead =
        other.priority < added.priority or (other.priority == added.priority and other_at < at)
      if is_ahead and shows(shown, other.id) { ids.has(other.id) }
    }
}

// Whether these ids include a sentence that the desk has cut, and that the edition leaves out.
spec fn undoes_cut(story: Story, name: Str, ids: SpecSet<Int>, shown: [Line]) -> Bool {
  any sentence in story.sentences {
    sentence.cut_from.has(name) and ids.has(sentence.id) and not shows(shown, sentence.id)
  }
}

// Whether trimming is told of each sentence as it is in this edition.
spec fn are_pieces_of(story: Story, name: Str, lines: [Line], pieces: [Piece]) -> Bool {
  lines.size == story.sentences.size
    and story.has_same_needs(pieces)
    and every at, sentence in story.sentences {
      pieces[at].words == lines[at].words
        and pieces[at].priority == sentence.priority
        and pieces[at].is_cut == sentence.cut_from.has(name)
    }
}

// The lines at the kept positions, in order.
spec fn picked(lines: [Line], kept: [Bool]) -> [Line] {
  last = lines.last() else return []
  picked(lines[..lines.size - 1], kept) + if kept.get(lines.size - 1) == true { [last] } else { [] }
}
