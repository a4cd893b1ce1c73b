// The terms that a story's claims use. None of this runs.
part of story

// What any one change keeps to. The proofs in state/sentence_rules.stet rest on this and the next.
pub spec fn is_fair_change(was: Story, now: Story) -> Bool {
  now.last_id >= was.last_id and every later in now.sentences {
    (later.id > was.last_id or was.has(later.id)) and every earlier in was.sentences {
      if earlier.id == later.id { sentence.may_become(earlier, later) }
    }
  }
}

// Whether the desk's words for each sentence that has gone are now orphans, and no other orphan is
// new or altered.
pub spec fn orphans_follow_removals(was: Story, now: Story) -> Bool {
  (every earlier in was.sentences {
    now.has(earlier.id) or every name: Text {
      is_right_orphan(earlier, name, now.orphans.get((name, earlier.id)))
    }
  })
    and every (name, id), orphan in now.orphans {
      was.has(id) or was.orphans.get((name, id)) == orphan
    }
}

spec fn Story.has(self, id: Int) -> Bool { @sentences.any(sentence => sentence.id == id) }

spec fn Story.has_all(self, ids: [Int]) -> Bool {
  every id in ids { @has(id) }
}

spec fn Story.has_revision(self, id: Int, revision: Int) -> Bool {
  @sentences.any(sentence => sentence.id == id and sentence.revision == revision)
}

spec fn same_title_and_editions(was: Story, now: Story) -> Bool {
  now.title == was.title and identical(now.editions, was.editions)
}

spec fn same_apart_from_sentences(was: Story, now: Story) -> Bool {
  same_title_and_editions(was, now) and identical(now.orphans, was.orphans)
}

spec fn Story.has_place(self, before: Int?) -> Bool {
  if before is some(id) { @has(id) } else { true }
}

// Whether the sentence at this position is just in front of `before`, or is last if that's none.
spec fn Story.is_placed(self, at: Int, before: Int?) -> Bool {
  @sentences.get(at + 1)?.id == before
}

// Whether this text is the shared sentence's already, while the edition has other words for it.
spec fn Story.hides(self, edition: Str?, id: Int, text: NonBlankWording?) -> Bool {
  edition is some(name) and any sentence in @sentences {
    sentence.id == id
      and text == sentence.text
      and sentence.rewordings.get(name) is some(rewording)
      and rewording != sentence.text
  }
}

// Whether the edit quotes something other than the shared sentence.
spec fn Story.is_misquoted(self, id: Int, change: Edit) -> Bool {
  change.replaces is some(quoted)
    and any sentence in @sentences { sentence.id == id and sentence.text != quoted }
}

// Whether the edit types other words over the edition's rewording, and quotes nothing.
spec fn Story.lacks_quote(self, edition: Str?, id: Int, change: Edit) -> Bool {
  edition is some(name)
    and change.text is some(text)
    and change.replaces is none
    and any sentence in @sentences {
      sentence.id == id and sentence.rewordings.get(name) is some(rewording) and rewording != text
    }
}

// Whether the edit only sends back the edition's rewording, which counts as leaving the text out.
spec fn resends(change: Edit, sentence: Sentence, edition: Str?) -> Bool {
  edition is some(name) and change.text == sentence.rewordings.get(name)
}

spec fn same_other_editions(was: Story, now: Story, name: Str) -> Bool {
  every other: Text {
    other == name or now.editions.get(other) == was.editions.get(other)
  }
}

spec fn Story.rewording_on(self, name: Str, id: Int) -> Wording? {
  @sentences.first_where(sentence => sentence.id == id)?.rewordings.get(name)
}

// An edition's conflict on a sentence, whether or not that has been removed.
spec fn Story.conflict_on(self, name: Str, id: Int) -> Conflict? {
  match @sentences.first_where(sentence => sentence.id == id) {
    some(sentence) => sentence.conflicts.get(name)
    none => @orphans.get((name, id))?.conflict
  }
}

spec fn Story.has_desk_words(self, name: Str, id: Int) -> Bool {
  @rewording_on(name, id) is not none or @conflict_on(name, id) is not none
}

spec fn Story.accepts_previous(self, name: Str, id: Int, previous: Str?) -> Bool {
  knows_desk_words(previous, @rewording_on(name, id), @conflict_on(name, id))
}

// Whether all that has changed is the desk's words for one sentence in one edition.
spec fn settles_only(was: Story, now: Story, name: Str, id: Int, rewording: Wording?) -> Bool {
  same_title_and_editions(was, now)
    and not now.orphans.has((name, id))
    and (every key, orphan in was.orphans { key == (name, id) or now.orphans.get(key) == orphan })
    and now.sentences.size == was.sentences.size
    and every at, sentence in was.sentences {
      if sentence.id == id {
        is_settled(sentence, now.sentences[at], name, rewording)
          and identical(now.sentences[at].cut_from, sentence.cut_from)
      } else {
        identical(now.sentences[at], sentence)
      }
    }
}

// Whether each current rewording, in any edition, is still there unless it's what was quoted.
spec fn loses_only_quoted(was: Story, now: Story, quoted: Str?) -> Bool {
  now.sentences.size == was.sentences.size and every at, sentence in was.sentences {
    every name, words in sentence.rewordings {
      quoted == words or now.sentences[at].rewordings.get(name) == words
    }
  }
}

pub spec fn Story.has_cut(self, name: Str, id: Int) -> Bool {
  any sentence in @sentences { sentence.id == id and sentence.cut_from.has(name) }
}

// Whether all that has changed is one edition's cut of one sentence.
spec fn cuts_only(was: Story, now: Story, name: Str, id: Int, is_cut: Bool) -> Bool {
  same_apart_from_sentences(was, now)
    and now.last_id == was.last_id
    and now.sentences.size == was.sentences.size
    and every at, sentence in was.sentences {
      if sentence.id == id {
        is_cut_set(sentence, now.sentences[at], name, is_cut)
      } else {
        identical(now.sentences[at], sentence)
      }
    }
}

// Whether these ids include the required sentences, and all that any of them depends on.
pub spec fn Story.is_complete(self, ids: SpecSet<Int>) -> Bool {
  every sentence in @sentences {
    if ids.has(sentence.id) {
      every need in sentence.needs { ids.has(need) }
    } else {
      not sentence.required
    }
  }
}

// Whether no edition can do without this sentence.
pub spec fn Story.is_essential(self, id: Int) -> Bool {
  every ids: SpecSet<Int> {
    if @is_complete(ids) { ids.has(id) }
  }
}

pub spec fn Story.are_positions(self, places: [Size], ids: [Int]) -> Bool {
  places.size == ids.size and every i, id in ids { @sentences.get(places[i])?.id == id }
}

// Whether trimming is told which sentences are required, and what each one needs.
pub spec fn Story.has_same_needs(self, pieces: [Piece]) -> Bool {
  pieces.size == @sentences.size and every at, sentence in @sentences {
    pieces[at].required == sentence.required and @are_positions(pieces[at].needs, sentence.needs)
  }
}
