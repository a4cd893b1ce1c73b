// How a story's master text is shown to clients. These have types of their own, so that a field
// that's added to a stored row isn't sent by accident.
import json { Json }
import ./sentence { Sentence }
import ./story { Story }

pub data SentenceReply is Json {
  id: Int,
  revision: Int,
  text: Text,
  priority: Int,
  required: Bool,
  needs: List<Int>,
}

pub fn SentenceReply.new(sentence: Sentence) -> SentenceReply {
  Sentence { id, revision, text, priority, required, needs } = sentence
  SentenceReply { id, revision, text, priority, required, needs }
}

pub data StoryReply is Json { id: Text, title: Text, sentences: List<SentenceReply> }

pub fn StoryReply.new(id: Str, story: Story) -> StoryReply {
  StoryReply { id, title: story.title, sentences: story.sentences.map(SentenceReply.new) }
}
