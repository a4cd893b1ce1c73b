// How a story's master text is shown to clients. These have types of their own, so that a field
// that's added to a stored row isn't sent by accident.
import json { Json }
import ./sentence { Sentence }
import ./story { Story }

pub data SentenceReply is Json {
  id: Int,
  revision: Int,
  text: Text,
  priority: Int,
  required: Bool,
  needs: List<Int>,
  conflicts: List<Text>,  // The names of the editions that have one.
}

pub fn SentenceReply.new(sentence: Sentence) -> SentenceReply {
  Sentence { id, revision, text, priority, required, needs, conflicts, .. } = sentence
  SentenceReply { id, revision, text, priority, required, needs, conflicts: conflicts.keys() }
}

pub data EditionHeading { name: Text, word_limit: Int? }
pub EditionHeading is Json { writes_null = true }

pub data StoryReply is Json {
  id: Text,
  title: Text,
  sentences: List<SentenceReply>,
  editions: List<EditionHeading>,
}

pub fn StoryReply.new(id: Str, story: Story) -> StoryReply {
  StoryReply {
    id,
    title: story.title,
    sentences: story.sentences.map(SentenceReply.new),
    editions: story.editions.map((name, edition) => EditionHeading {
      name,
      word_limit: edition.word_limit,
    }),
  }
}
