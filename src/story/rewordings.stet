// Writes and drops the desk's words for a sentence in one edition.
part of story

// `previous` quotes the desk's words that this replaces.
pub fn Story.reword(
  edit self,
  name: Str,
  id: Int,
  revision: Int,
  text: NonBlankWording,
  previous: Str? = none,
) {
  claim loses_only_quoted(old self, self, previous)

  // It has to name the latest revision, and know the words that it replaces unless it repeats them.
  // The limit never stops a conflict from being settled.
  spec is_informed = any sentence in old @sentences {
    sentence.id == id
      and (knows_desk_words(sentence, name, previous) or sentence.rewordings.get(name) == text)
  }

  spec in_all = (old @sentences).sum(sentence => sentence.rewordings.size + sentence.conflicts.size)
  spec has_room = in_all + (old @orphans).size < 1_000 or (old self).has_desk_words(name, id)
  claim succeeds
    == ((old @editions).has(name)
      and (old self).has_revision(id, revision)
      and is_informed
      and has_room)
  claim if succeeds {
    settles_only(old self, self, name, id, text)
  } else {
    identical(self, old self)
  }

  _ = @edition(name)
  at = @position(id)
  in_use =
    @orphans.size + @sentences.sum(sentence => sentence.rewordings.size + sentence.conflicts.size)
  if in_use >= max_rewordings and not @sentences[at].has_desk_words(name) {
    fail Refusal.too_many_rewordings
  }

  @sentences[at].reword(name, revision, text, previous)
}

pub fn Story.drop_desk_words(edit self, name: Str, id: Int, previous: Str? = none) {
  claim loses_only_quoted(old self, self, previous)

  spec has_words = (old self).has_desk_words(name, id) or (old @orphans).has((name, id))
  spec is_informed = match (old @orphans).get((name, id)) {
    some(orphan) => previous is none or previous == orphan.conflict.rewording
    none => any sentence in old @sentences {
      sentence.id == id and knows_desk_words(sentence, name, previous)
    }
  }

  claim succeeds == ((old @editions).has(name) and has_words and is_informed)
  claim if succeeds {
    settles_only(old self, self, name, id, none)
  } else {
    identical(self, old self)
  }

  _ = @edition(name)
  if @orphans.get((name, id)) is some(orphan) {
    orphan.conflict.check_previous(previous)
    _ = @orphans.swap_remove((name, id))
    return
  }

  at = @position(id)
  if not @sentences[at].has_desk_words(name) { fail Refusal.no_such_rewording }
  @sentences[at].check_previous(name, previous)
  @sentences[at].drop_desk_words(name)
}
