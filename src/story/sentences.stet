// Adds, edits, moves and removes a story's shared sentences.
part of story

// The position in front of a sentence, or the story's end.
fn Story.position_before(self, id: Int?) -> Size { @position(id else return @sentences.size) }

// Returns the new sentence's id.
pub fn Story.add(edit self, draft: Draft, before: Int? = none) -> Int {
  claim succeeds
    == ((old @sentences).size < 1_000
      and (old self).has_all(draft.needs)
      and (old self).has_place(before))

  claim if fails { identical(self, old self) }

  // The new sentence goes where it was asked to, and the others are as they were, in their order.
  claim same_apart_from_sentences(old self, self)
  claim if succeeds {
    @find(result) is some(at)
      and is_drafted(@sentences[at], draft)
      and @is_placed(at, before)
      and identical(@sentences.without(at), old @sentences)
  }

  if @sentences.size >= max_sentences { fail Refusal.too_many_sentences }
  at = @position_before(before)
  check_needs(draft.needs, @sentences)
  @last_id += 1
  @sentences.insert(at, Sentence(@last_id, draft))
  @last_id
}

// `made_in` is the edition that the edit's author was reading, or none for the master.
pub fn Story.apply(edit self, id: Int, change: Edit, made_in: Str? = none) {
  // An edit is accepted just if it names the latest revision, needs nothing that's missing, quotes
  // the shared sentence where it has to and nothing else, and wouldn't be hidden by a rewording.
  claim succeeds
    == ((old self).has_revision(id, change.revision)
      and (old self).has_all(change.needs else [])
      and not (old self).is_misquoted(id, change)
      and not (old self).lacks_quote(made_in, id, change)
      and not (old self).hides(made_in, id, change.text))

  claim if fails { identical(self, old self) }

  // It reaches the sentence that it names, whose rewordings become conflicts if it's a correction.
  // Nothing else changes.
  claim @sentences.size == (old @sentences).size and same_apart_from_sentences(old self, self)
  claim every at, was in old @sentences {
    if succeeds and was.id == id {
      asked = if resends(change, was, made_in) { Edit { ..change, text: none } } else { change }
      is_edited(was, @sentences[at], asked) and conflicts_follow_text(was, @sentences[at])
    } else {
      identical(@sentences[at], was)
    }
  }

  // The edition that it was made in then has the words that were typed.
  claim if succeeds and made_in is some(name) and change.text is some(text) {
    every sentence in @sentences {
      if sentence.id == id { (sentence.rewordings.get(name) else sentence.text) == text }
    }
  }

  // A shared sentence that the edition doesn't show is only replaced by someone who quotes it.
  claim every at, was in old @sentences {
    if made_in is some(name) and was.rewordings.has(name) and change.replaces != was.text {
      @sentences[at].text == was.text
    }
  }

  // Sending an edition's rewording back to it changes no shared text, and costs no edition its own.
  claim every at, was in old @sentences {
    if made_in is some(name) and change.text == was.rewordings.get(name) {
      @sentences[at].text == was.text and identical(@sentences[at].rewordings, was.rewordings)
    }
  }

  at = @position(id)
  if change.needs is some(needs) { check_needs(needs, @sentences) }
  shared_change = @sentences[at].shared_edit(change, made_in)
  @sentences[at].apply(shared_change)
}

pub fn Story.move(edit self, id: Int, before: Int?) {
  claim succeeds == ((old self).has(id) and (old self).has_place(before))

  // Only this sentence's position changes. To put it in front of itself is to leave it alone.
  claim same_apart_from_sentences(old self, self)
  claim if fails or before == id {
    identical(self, old self)
  } else {
    (old self).find(id) is some(was_at)
      and @find(id) is some(at)
      and @is_placed(at, before)
      and identical(@sentences[at], (old @sentences)[was_at])
      and identical(@sentences.without(at), (old @sentences).without(was_at))
  }

  (from, to) = (@position(id), @position_before(before))
  sentence = @sentences.remove(from)
  @sentences.insert(if to > from { to - 1 } else { to }, sentence)
}

pub fn Story.remove(edit self, id: Int, revision: Int) {
  // A removal is accepted just if it names the latest revision, and no other sentence needs it.
  claim succeeds
    == ((old self).has_revision(id, revision)
      and every other in old @sentences { other.id == id or not other.needs.has(id) })

  // The other sentences are as they were, in their order.
  claim same_title_and_editions(old self, self)
  claim if succeeds {
    identical(@sentences, (old @sentences).filter(sentence => sentence.id != id))
  } else {
    identical(self, old self)
  }

  // Its own rewordings and conflicts become orphans, by the claim on every method, and the earlier
  // orphans stay.
  claim every key, orphan in old @orphans { @orphans.get(key) == orphan }

  at = @position(id)
  @sentences[at].check_revision(revision)
  for other in @sentences {
    if other.id != id and other.needs.has(id) { fail Refusal.still_needed(other.id) }
  }

  for name, _ in @editions {
    invariant every key: (Text, Int) {
      if key.1 == id and @editions.has(key.0) and not _rest.has(key.0) {
        is_right_orphan(@sentences[at], key.0, @orphans.get(key))
      } else {
        @orphans.get(key) == (old @orphans).get(key)
      }
    }

    if @sentences[at].orphan_in(name) is some(orphan) { @orphans[(name, id)] = orphan }
  }

  @sentences.retain(sentence => sentence.id != id)
}
