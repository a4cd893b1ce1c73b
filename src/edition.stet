// Works out what an edition shows. That's never stored, so it can't fall behind the master.
import json { Json }
import ./prose { word_count }
import ./sentence { Sentence }
import ./story { Story }
import ./trim { Piece }

// A sentence as an edition shows it. An edit to it sends back its `id` and `revision`.
pub data Line is Json { id: Int, revision: Int, text: Text, reworded: Bool }

pub data Fitted { words: Int, text: Text, sentences: List<Line>, omitted: List<Int> }

// This has no `text` or `sentences`, so a client that ignores the status has nothing to print.
pub data TooLong { required_words: Int, required_sentences: List<Line> }

pub type View = fits(Fitted) | too_long(TooLong)
pub View is Json { tag = :member("status") }

pub fn view(story: Story, name: Str) -> View {
  limit = story.edition(name).word_limit else Int.max_value()
  kept = trim.trim(story.sentences.map(sentence => piece(story, sentence, name)), limit)

  var lines = List<Line>(), omitted = List<Int>()
  for at, sentence in story.sentences {
    if kept[at] { lines.push(line(sentence, name)) } else { omitted.push(sentence.id) }
  }

  words = lines.sum(shown => word_count(shown.text))
  if words > limit {
    return :too_long(TooLong { required_words: words, required_sentences: lines })
  }

  :fits(Fitted { words, text: lines.map(shown => shown.text).join(" "), sentences: lines, omitted })
}

// While there's a conflict, the edition has no rewording, and so shows the corrected sentence.
fn line(sentence: Sentence, name: Str) -> Line {
  rewording = sentence.rewordings.get(name)
  Line {
    id: sentence.id,
    revision: sentence.revision,
    text: rewording else sentence.text,
    reworded: rewording is not none,
  }
}

fn piece(story: Story, sentence: Sentence, name: Str) -> Piece {
  Piece {
    words: word_count(line(sentence, name).text),
    priority: sentence.priority,
    required: sentence.required,
    needs: sentence.needs.map(need => story.find(need) else panic("a story has all that's needed")),
  }
}
