// The steps that prove the claims of `view`. None of this runs.
part of edition

proof fn picked_by_id(lines: [Line], kept: [Bool], is_wanted: fn(Int) -> Bool) {
  require every at, line in lines { kept.get(at) == is_wanted(line.id) }
  claim picked(lines, kept) == lines.filter(line => is_wanted(line.id))
  claim picked(lines, kept).map(line => line.id)
    == lines.map(line => line.id).filter(id => is_wanted(id))
}

spec fn choice_of(lines: [Line], ids: SpecSet<Int>) -> [Bool] {
  lines.map(line => ids.has(line.id))
}

// This carries what's proved of trimming, which works by position, over to ids.
proof fn ids_are_a_choice(story: Story, lines: [Line], pieces: [Piece], ids: SpecSet<Int>) {
  require story.is_complete(ids), lines.size == story.sentences.size, pieces.size == lines.size
  require every at, sentence in story.sentences {
    lines[at].id == sentence.id
      and pieces[at].words == lines[at].words
      and pieces[at].required == sentence.required
      and story.are_positions(pieces[at].needs, sentence.needs)
  }

  claim trim.is_printable(pieces, choice_of(lines, ids))
  claim trim.length(pieces, choice_of(lines, ids)) == words_in(lines, ids)
}

// Undoing a cut means the same by position as by id.
proof fn cuts_by_id(
  story: Story,
  name: Str,
  lines: [Line],
  pieces: [Piece],
  kept: [Bool],
  shown: [Line],
  ids: SpecSet<Int>,
) {
  require lines.size == story.sentences.size, pieces.size == lines.size, kept.size == lines.size
  require every at, sentence in story.sentences {
    lines[at].id == sentence.id
      and pieces[at].is_cut == sentence.cut_from.has(name)
      and kept[at] == shows(shown, sentence.id)
  }

  claim trim.undoes_cut(pieces, choice_of(lines, ids), kept) == undoes_cut(story, name, ids, shown)
}

proof fn whole_is_a_choice(lines: [Line], pieces: [Piece]) {
  require trim.needs_exist(pieces), pieces.size == lines.size
  require every at, line in lines { pieces[at].words == line.words }

  claim trim.is_printable(pieces, lines.map(_ => true))
  claim trim.length(pieces, lines.map(_ => true)) == lines.sum(line => line.words)
}
