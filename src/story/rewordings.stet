// Writes and drops the desk's words for a sentence in one edition.
part of story

// `previous` quotes the desk's words that this replaces.
pub fn Story.reword(
  edit self,
  name: Str,
  id: Int,
  revision: Int,
  text: NonBlankWording,
  previous: Str? = none,
) {
  claim loses_only_quoted(old self, self, previous)

  // It has to name the latest revision, and know the words that it replaces unless it repeats them.
  // The limit never stops a conflict from being settled.
  spec is_informed =
    (old self).accepts_previous(name, id, previous) or (old self).rewording_on(name, id) == text
  spec in_all = (old @sentences).sum(sentence => sentence.rewordings.size + sentence.conflicts.size)
  spec has_room = in_all + (old @orphans).size < 1_000 or (old self).has_desk_words(name, id)
  claim succeeds
    == ((old @editions).has(name)
      and (old self).has_revision(id, revision)
      and is_informed
      and has_room)
  claim if succeeds {
    settles_only(old self, self, name, id, text)
  } else {
    identical(self, old self)
  }

  _ = @edition(name)
  at = @position(id)
  in_use =
    @orphans.size + @sentences.sum(sentence => sentence.rewordings.size + sentence.conflicts.size)
  if in_use >= max_rewordings and not @sentences[at].has_desk_words(name) {
    fail Refusal.too_many_rewordings
  }

  @sentences[at].reword(name, revision, text, previous)
}

// Drops a rewording or settles a conflict, whether or not its sentence has been removed.
pub fn Story.drop_desk_words(edit self, name: Str, id: Int, previous: Str? = none) {
  claim loses_only_quoted(old self, self, previous)
  claim succeeds
    == ((old @editions).has(name)
      and (old self).has_desk_words(name, id)
      and (old self).accepts_previous(name, id, previous))
  claim if succeeds {
    settles_only(old self, self, name, id, none)
  } else {
    identical(self, old self)
  }

  _ = @edition(name)
  words = @desk_words(name, id) else fail Refusal.no_such_rewording
  check_previous(previous, words)
  _ = @orphans.swap_remove((name, id))
  if @find(id) is some(at) { @sentences[at].drop_desk_words(name) }
}

// The desk's words outlast their sentence. This fails if there's nothing left of either.
fn Story.desk_words(self, name: Str, id: Int) -> DeskWords? {
  if @orphans.get((name, id)) is some(orphan) { return orphan.conflict.desk_words() }
  @sentences[@position(id)].desk_words(name)
}
