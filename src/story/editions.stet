// Sets and deletes a story's editions.
part of story

pub fn Story.edition(self, name: Str) -> Edition {
  @editions.get(name) else fail Refusal.no_such_edition
}

pub fn Story.set_edition(edit self, name: EditionName, edition: Edition) {
  claim succeeds == ((old @editions).has(name) or (old @editions).size < 20)
  claim if succeeds { @editions.get(name) == edition } else { identical(self, old self) }

  // A new limit leaves every sentence, rewording, conflict and cut alone.
  claim @title == old @title and identical(@sentences, old @sentences)
  claim identical(@orphans, old @orphans) and same_other_editions(old self, self, name)

  if not @editions.has(name) and @editions.size >= max_editions { fail Refusal.too_many_editions }
  @editions[name] = edition
}

pub fn Story.remove_edition(edit self, name: Str) {
  claim succeeds == (old @editions).has(name)
  claim if succeeds { not @editions.has(name) } else { identical(self, old self) }

  // Its own rewordings, conflicts and cuts go with it, and nothing else does.
  claim @title == old @title and same_other_editions(old self, self, name)
  claim @sentences.size == (old @sentences).size
  claim if succeeds {
    every at, was in old @sentences {
      is_settled(was, @sentences[at], name, none) and same_other_cuts(was, @sentences[at], name)
    }
  }

  claim every (other, id), orphan in old @orphans {
    other == name or @orphans.get((other, id)) == orphan
  }

  _ = @edition(name)
  @editions.retain((other, _) => other != name)
  @orphans.retain(((other, _), _) => other != name)
  for edit sentence in @sentences {
    sentence.drop_desk_words(name)
    sentence.lift_cut(name)
  }
}
