// Works out what an edition shows. That's never stored, so it can't fall behind the master.
// The code is all in this file. Its parts hold the terms that the claims use, and the proofs.
part edition/specs, edition/lemmas, edition/cut_proofs

import json { Json }
import ./prose { word_count, words_in_text }
import ./sentence { Edit, Sentence }
import ./story { Story, kept_by_every_choice }
import ./trim { Piece }

// A sentence as an edition shows it. An edit to it sends back its `id` and `revision`.
pub data Line is Json {
  id: Int,
  revision: Int,
  text: Text,
  words: Size,
  reworded: Bool,
  source: Text?,  // The master's text if the line is reworded, for an edit to quote as `replaces`.
}

pub data Fitted { words: Int, text: Text, sentences: List<Line>, omitted: List<Int> }

// This has no `text` or `sentences`, so a client that ignores the status has nothing to print.
pub data TooLong { required_words: Int, required_sentences: List<Line> }

pub type View = fits(Fitted) | too_long(TooLong)
pub View is Json { tag = :member("status") }

pub data Rewording is Json { sentence: Int, text: Text }

pub fn view(story: Story, name: Str) -> View {
  claim succeeds == story.editions.has(name)

  // It has the required sentences, and no sentence without those that it depends on.
  claim if succeeds { story.is_complete(ids_of(lines_in(result))) }

  // It leaves out what the desk has cut, unless no choice can do without it.
  claim if succeeds {
    every sentence in story.sentences {
      if sentence.cut_from.has(name) and shows(lines_in(result), sentence.id) {
        story.is_essential(sentence.id)
      }
    }
  }

  // The text that gets printed is within its limit.
  claim if succeeds and result is :fits(fitted) { words_in_text(fitted.text) == fitted.words }
  claim if succeeds and result is :fits(fitted) and story.editions[name].word_limit is some(most) {
    fitted.words <= most
  }

  // It's only too long if every complete choice of sentences is.
  claim if succeeds and result is :too_long(_) {
    story.editions[name].word_limit is some(most) and every ids: SpecSet<Int> {
      if story.is_complete(ids) { words_in(all_lines(story, name), ids) > most }
    }
  }

  // A report that it's too long has only the sentences that no choice can do without, and their
  // total.
  claim if succeeds and result is :too_long(report) {
    report.required_words == report.required_sentences.sum(line => line.words)
      and story.editions[name].word_limit is some(most)
      and report.required_words > most
      and every ids: SpecSet<Int> {
        if story.is_complete(ids) {
          every line in report.required_sentences { ids.has(line.id) }
        }
      }
  }

  // A sentence is only left out if there's no room for it beside those that rank ahead of it, or
  // keeping it would undo a cut.
  claim if succeeds and result is :fits(fitted) and story.editions[name].word_limit is some(most) {
    every at, sentence in story.sentences {
      shows(fitted.sentences, sentence.id) or every ids: SpecSet<Int> {
        if story.is_complete(ids) and adds_to_those_ahead(story, ids, fitted.sentences, at) {
          words_in(all_lines(story, name), ids) > most
            or undoes_cut(story, name, ids, fitted.sentences)
        }
      }
    }
  }

  // An edition that has no limit, or has room for the whole story, lacks only what its cuts take
  // out. With no cuts, it has everything.
  claim if succeeds {
    all = all_lines(story, name)
    if story.editions[name].word_limit is none
        or all.sum(line => line.words) <= (story.editions[name].word_limit else 0) {
      result is :fits(fitted)
        and (fitted.sentences == all
          or story.sentences.any(sentence => sentence.cut_from.has(name)))
        and every ids: SpecSet<Int> {
          if story.is_complete(ids) and not undoes_cut(story, name, ids, fitted.sentences) {
            every line in all { shows(fitted.sentences, line.id) or not ids.has(line.id) }
          }
        }
    }
  }

  // Its lines are up to date, and in the master's order, with none twice.
  claim if succeeds {
    lines_in(result) == all_lines(story, name).filter(line => shows(lines_in(result), line.id))
  }

  // What gets printed is those lines and nothing else, and every other sentence is listed.
  claim if succeeds and result is :fits(fitted) {
    fitted.text == fitted.sentences.map(line => line.text).join(" ")
      and fitted.words == fitted.sentences.sum(line => line.words)
      and fitted.omitted == story.sentences
        .map(sentence => sentence.id)
        .filter(id => not shows(fitted.sentences, id))
  }

  word_limit = story.edition(name).word_limit
  lines = all_lines(story, name)
  limit = word_limit else lines.sum(line => line.words)
  pieces = pieces_of(story, name, lines)
  kept = trim.trim(pieces, limit)
  sentences = kept_lines(lines, kept)
  proof trimming_holds_by_id(story, name, lines, pieces, limit, kept, sentences)

  words = sentences.sum(line => line.words)
  if words > limit {
    return :too_long(TooLong { required_words: words, required_sentences: sentences })
  }

  omitted = kept_lines(lines, kept.map(is_kept => not is_kept)).map(line => line.id)
  proof text_and_omitted_follow(story, lines, kept, sentences)
  :fits(Fitted { words, text: sentences.map(line => line.text).join(" "), sentences, omitted })
}

// Every sentence of the story, in this edition's words.
fn all_lines(story: Story, name: Str) -> List<Line> {
  claim result.size == story.sentences.size
  claim every at, sentence in story.sentences {
    result[at].id == sentence.id
      and result[at].revision == sentence.revision
      and result[at].reworded == sentence.rewordings.has(name)
      and result[at].words == words_in_text(result[at].text)
      and result[at].text == (sentence.rewordings.get(name) else sentence.text)
      and result[at].source
        == if sentence.rewordings.has(name) { some(sentence.text) } else { none }
  }

  // While it's in conflict, an edition shows the corrected sentence.
  claim every at, sentence in story.sentences {
    if sentence.conflicts.has(name) { result[at].text == sentence.text and not result[at].reworded }
  }

  story.sentences.map(sentence => {
    rewording = sentence.rewordings.get(name)
    text = rewording else sentence.text
    Line {
      id: sentence.id,
      revision: sentence.revision,
      text,
      words: word_count(text),
      reworded: rewording is not none,
      source: if rewording is none { none } else { some(sentence.text) },
    }
  })
}

fn pieces_of(story: Story, name: Str, lines: [Line]) -> List<Piece> {
  require lines.size == story.sentences.size
  claim are_pieces_of(story, name, lines, result)

  List.filled_by(lines.size, at => {
    Sentence { priority, required, needs, .. } = story.sentences[at]
    is_cut = story.sentences[at].cut_from.has(name)
    Piece { words: lines[at].words, priority, required, needs: story.positions(needs), is_cut }
  })
}

fn kept_lines(lines: [Line], kept: [Bool]) -> List<Line> {
  require kept.size == lines.size
  claim result == picked(lines, kept)
  claim every at, line in lines {
    if kept[at] { result.has(line) }
  }

  claim every line in result {
    any at in 0..lines.size { kept[at] and lines[at] == line }
  }

  claim result.sum(line => line.words)
    == range_list(0, lines.size).sum(at => if kept[at] { lines[at].words } else { 0 })

  var shown = List<Line>()
  for at, line in lines {
    if kept[at] { shown.push(line) }
  }

  shown
}

// The edition's current rewordings, whether or not it shows their sentences, in the master's order.
pub fn rewordings(story: Story, name: Str) -> List<Rewording> {
  spec reworded = story.sentences.filter(sentence => sentence.rewordings.has(name))
  claim result.size == reworded.size
  claim every at, listed in result {
    listed.sentence == reworded[at].id and reworded[at].rewordings.get(name) == listed.text
  }

  story.sentences.filter_map(sentence => Rewording {
    sentence: sentence.id,
    text: try sentence.rewordings.get(name),
  })
}
