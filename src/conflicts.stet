// Works out which rewordings have been set aside by a correction or a removal.
import json { Json }
import ./sentence { Conflict, Orphan, Sentence }
import ./story { Story }

// `rewording` was written for `source`, which now reads `corrected`. A new rewording has to be sent
// with this `revision`. If the sentence has been removed, `corrected` is null.
pub data Notice {
  edition: Text,
  sentence: Int,
  revision: Int,
  rewording: Text,
  source: Text,
  corrected: Text?,
}

pub Notice is Json { writes_null = true }

fn Notice.new(edition: Str, sentence: Sentence, conflict: Conflict) -> Notice {
  Notice {
    edition,
    sentence: sentence.id,
    revision: sentence.revision,
    rewording: conflict.rewording,
    source: conflict.source,
    corrected: sentence.text,
  }
}

fn Notice.of_orphan(edition: Str, id: Int, orphan: Orphan) -> Notice {
  Notice {
    edition,
    sentence: id,
    revision: orphan.revision,
    rewording: orphan.conflict.rewording,
    source: orphan.conflict.source,
    corrected: none,
  }
}

// Whether a notice tells of a conflict that this sentence has in the notice's edition, with the
// desk's words and the sentence as it is now.
spec fn tells_of(notice: Notice, sentence: Sentence) -> Bool {
  sentence.conflicts.get(notice.edition) is some(conflict)
    and notice.sentence == sentence.id
    and notice.revision == sentence.revision
    and notice.rewording == conflict.rewording
    and notice.source == conflict.source
    and notice.corrected == sentence.text
}

// The same for a sentence that has been removed.
spec fn tells_of_orphan(notice: Notice, story: Story) -> Bool {
  story.orphans.get((notice.edition, notice.sentence)) is some(orphan)
    and notice.revision == orphan.revision
    and notice.rewording == orphan.conflict.rewording
    and notice.source == orphan.conflict.source
    and notice.corrected is none
}

// This includes the sentences that the edition has no room for at present.
pub fn in_edition(story: Story, name: Str) -> List<Notice> {
  // There's one notice for each of the edition's conflicts, in reading order, and then only
  // orphans.
  spec in_conflict = story.sentences.filter(sentence => sentence.conflicts.has(name))
  claim result.size >= in_conflict.size
  claim every at, notice in result {
    notice.edition == name
      and if at < in_conflict.size {
        tells_of(notice, in_conflict[at])
      } else {
        tells_of_orphan(notice, story)
      }
  }

  // Each of its orphans comes once, lowest id first.
  claim every (edition, id), _ in story.orphans {
    edition != name
      or any notice in result { notice.sentence == id and tells_of_orphan(notice, story) }
  }

  claim every at in in_conflict.size + 1..result.size {
    result[at - 1].sentence < result[at].sentence
  }

  corrected =
    story.sentences.filter_map(sentence => Notice(name, sentence, try sentence.conflicts.get(name)))
  removed =
    story.orphans.keys().filter(((edition, _)) => edition == name).sorted_by(((_, id)) => id)
  corrected + removed.map(key => Notice.of_orphan(name, key.1, story.orphans[key]))
}

pub fn in_story(story: Story) -> List<Notice> {
  // Every conflict is reported, whichever edition it's in, and none is made up.
  claim every sentence in story.sentences {
    every name, _ in sentence.conflicts {
      any notice in result { notice.edition == name and tells_of(notice, sentence) }
    }
  }

  claim every (name, id), _ in story.orphans {
    any notice in result {
      notice.edition == name and notice.sentence == id and tells_of_orphan(notice, story)
    }
  }

  claim every notice in result {
    tells_of_orphan(notice, story) or any sentence in story.sentences { tells_of(notice, sentence) }
  }

  story.editions.keys().flat_map(name => in_edition(story, name))
}
