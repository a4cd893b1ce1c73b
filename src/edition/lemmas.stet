// The steps that prove the claims of `view`. None of this runs.
part of edition

// Trimming's claims are about positions. No two lines share an id, so they hold of ids too.
proof fn trimming_holds_by_id(
  story: Story,
  name: Str,
  lines: [Line],
  pieces: [Piece],
  limit: Int,
  kept: [Bool],
  shown: [Line],
) {
  require are_pieces_of(story, name, lines, pieces)
  require every at, sentence in story.sentences { lines[at].id == sentence.id }
  require kept == trim.trim(pieces, limit), shown == kept_lines(lines, kept)

  claim every at, line in lines { kept[at] == shows(shown, line.id) }
  claim shown == lines.filter(line => shows(shown, line.id)) by {
    picked_by_id(lines, kept, id => shows(shown, id))
  }

  claim story.is_complete(ids_of(shown))
  claim every sentence in story.sentences {
    if sentence.cut_from.has(name) and shows(shown, sentence.id) { story.is_essential(sentence.id) }
  } by {
    kept_by_every_choice(story, pieces)
  }

  // If what it kept is too long, so is every complete choice, which has all of that.
  claim every ids: SpecSet<Int> {
    if shown.sum(line => line.words) > limit and story.is_complete(ids) {
      words_in(lines, ids) > limit and every line in shown { ids.has(line.id) }
    }
  } by {
    if story.is_complete(ids) { ids_are_a_choice(story, lines, pieces, ids) }
  }

  // What it had no room for, no set of ids has room for.
  claim every at, is_kept in kept {
    every ids: SpecSet<Int> {
      if not is_kept and story.is_complete(ids) and adds_to_those_ahead(story, ids, shown, at) {
        words_in(lines, ids) > limit or undoes_cut(story, name, ids, shown)
      }
    }
  } by {
    ids_are_a_choice(story, lines, pieces, ids)
    cuts_by_id(story, name, lines, pieces, kept, shown, ids)
    prove trim.keeps_those_ahead(pieces, choice_of(lines, ids), kept, pieces[at].priority, at)
  }

  // Keeping every sentence is one of the choices, so if that fits and none is cut, all are kept.
  claim if lines.sum(line => line.words) <= limit
      and not story.sentences.any(sentence => sentence.cut_from.has(name)) {
    shown == lines
  } by {
    whole_is_a_choice(lines, pieces)
    prove every is_kept in kept { is_kept }
  }

  // If there's room for everything, it kept every choice that undoes no cut.
  claim every ids: SpecSet<Int> {
    if lines.sum(line => line.words) <= limit
        and story.is_complete(ids)
        and not undoes_cut(story, name, ids, shown) {
      every at, line in lines { kept[at] or not ids.has(line.id) }
    }
  } by {
    ids_are_a_choice(story, lines, pieces, ids)
    whole_is_a_choice(lines, pieces)
    cuts_by_id(story, name, lines, pieces, kept, shown, ids)
    trim.room_for_all(pieces, kept, choice_of(lines, ids), limit)
  }
}

// The lines that aren't kept are the sentences that aren't shown, and joining those that are keeps
// their count of words.
proof fn text_and_omitted_follow(story: Story, lines: [Line], kept: [Bool], shown: [Line]) {
  require lines.size == story.sentences.size, kept.size == lines.size
  require every at, line in lines {
    line.id == story.sentences[at].id and kept[at] == shows(shown, line.id)
  }

  require every line in shown { line.words == words_in_text(line.text) }

  claim picked(lines, kept.map(is_kept => not is_kept)).map(line => line.id)
    == story.sentences.map(sentence => sentence.id).filter(id => not shows(shown, id))
  claim is_utf8(shown.map(line => line.text).join(" "))
  claim words_in_text(shown.map(line => line.text).join(" ")) == shown.sum(line => line.words)

  picked_by_id(lines, kept.map(is_kept => not is_kept), id => not shows(shown, id))
  prove lines.map(line => line.id) == story.sentences.map(sentence => sentence.id)
  prose.joining_keeps_words(shown.map(line => line.text))
}

proof fn picked_by_id(lines: [Line], kept: [Bool], is_wanted: fn(Int) -> Bool) {
  require every at, line in lines { kept.get(at) == is_wanted(line.id) }
  claim picked(lines, kept) == lines.filter(line => is_wanted(line.id))
  claim picked(lines, kept).map(line => line.id)
    == lines.map(line => line.id).filter(id => is_wanted(id))
}

spec fn choice_of(lines: [Line], ids: SpecSet<Int>) -> [Bool] {
  lines.map(line => ids.has(line.id))
}

// This carries what's proved of trimming, which works by position, over to ids.
proof fn ids_are_a_choice(story: Story, lines: [Line], pieces: [Piece], ids: SpecSet<Int>) {
  require story.is_complete(ids), lines.size == story.sentences.size, pieces.size == lines.size
  require every at, sentence in story.sentences {
    lines[at].id == sentence.id
      and pieces[at].words == lines[at].words
      and pieces[at].required == sentence.required
      and story.are_positions(pieces[at].needs, sentence.needs)
  }

  claim trim.is_printable(pieces, choice_of(lines, ids))
  claim trim.length(pieces, choice_of(lines, ids)) == words_in(lines, ids)
}

// Undoing a cut means the same by position as by id.
proof fn cuts_by_id(
  story: Story,
  name: Str,
  lines: [Line],
  pieces: [Piece],
  kept: [Bool],
  shown: [Line],
  ids: SpecSet<Int>,
) {
  require lines.size == story.sentences.size, pieces.size == lines.size, kept.size == lines.size
  require every at, sentence in story.sentences {
    lines[at].id == sentence.id
      and pieces[at].is_cut == sentence.cut_from.has(name)
      and kept[at] == shows(shown, sentence.id)
  }

  claim trim.undoes_cut(pieces, choice_of(lines, ids), kept) == undoes_cut(story, name, ids, shown)
}

proof fn whole_is_a_choice(lines: [Line], pieces: [Piece]) {
  require trim.needs_exist(pieces), pieces.size == lines.size
  require every at, line in lines { pieces[at].words == line.words }

  claim trim.is_printable(pieces, lines.map(_ => true))
  claim trim.length(pieces, lines.map(_ => true)) == lines.sum(line => line.words)
}
