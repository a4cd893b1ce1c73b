// A story, and the changes that can be made to it.
part story/needs

import json { Json }
import server/store
import ./prose { NonBlankTitle, NonBlankWording, Title, Wording }
import ./refusal { Refusal }
import ./sentence {
  Draft, Edit, Orphan, Sentence, conflicts_follow_text, is_cut_set, is_drafted, is_right_orphan,
  is_edited, is_settled, knows_desk_words, same_other_cuts,
}
import ./trim { Piece }

const max_sentences = 1_000
const max_editions = 20

// Conflicts and orphans count too, so that this never has to stop a correction or a removal.
const max_rewordings = 1_000

pub type EditionName = Text
  where 1 <= it.size <= 40 and it.bytes.all(byte => byte is 'a'..='z' | '0'..='9' | '-')

pub type WordLimit = Int where it >= 1

// An edition with no limit is a full one.
pub data Edition { word_limit: WordLimit? }

pub type Story {
  pub readonly title: Title,
  pub readonly sentences: List<Sentence>,  // The master text, in reading order.
  pub readonly editions: Map<Text, Edition> = Map(),
  pub readonly last_id: Int,  // An id isn't used again once its sentence is removed.
  pub readonly orphans: Map<(Text, Int), Orphan> = Map(),  // By edition and removed sentence.
}
  // Every sentence that another depends on is in the story.
  // allow(slow-guard): a story has at most 1,000 sentences.
  claim every sentence in @sentences {
    every need in sentence.needs { @sentences.any(other => other.id == need) }
  }

  // An id names one sentence.
  // allow(slow-guard): as above.
  claim every at, sentence in @sentences {
    sentence.id <= @last_id and every earlier in 0..at { @sentences[earlier].id != sentence.id }
  }

  // Each rewording and conflict belongs to an edition, so there's somewhere to see and settle it.
  // allow(slow-guard): as above.
  claim every sentence in @sentences {
    (every name, _ in sentence.rewordings { @editions.has(name) })
      and every name, _ in sentence.conflicts { @editions.has(name) }
  }

  // So does each cut, so an edition that's made again starts with none.
  // allow(slow-guard): as above.
  claim every sentence in @sentences {
    every name in sentence.cut_from { @editions.has(name) }
  }

  // So does each orphan, and its sentence is gone for good.
  // allow(slow-guard): as above, and a story has at most 1,000 conflicts.
  claim every (name, id), _ in @orphans {
    @editions.has(name) and id <= @last_id and not @sentences.any(sentence => sentence.id == id)
  }

  claim every method { is_fair_change(old self, self) }
  claim every method { orphans_follow_removals(old self, self) }

pub Story is store.Row

// What any one change keeps to. The proofs of the rules in state.stet rest on this and the next.
pub spec fn is_fair_change(was: Story, now: Story) -> Bool {
  now.last_id >= was.last_id and every later in now.sentences {
    (later.id > was.last_id or was.has(later.id)) and every earlier in was.sentences {
      if earlier.id == later.id { sentence.may_become(earlier, later) }
    }
  }
}

// Whether the desk's words for each sentence that has gone are now orphans, and no other orphan is
// new or altered.
pub spec fn orphans_follow_removals(was: Story, now: Story) -> Bool {
  (every earlier in was.sentences {
    now.has(earlier.id) or every name: Text {
      is_right_orphan(earlier, name, now.orphans.get((name, earlier.id)))
    }
  })
    and every (name, id), orphan in now.orphans {
      was.has(id) or was.orphans.get((name, id)) == orphan
    }
}

spec fn Story.has(self, id: Int) -> Bool { @sentences.any(sentence => sentence.id == id) }

spec fn Story.has_all(self, ids: [Int]) -> Bool {
  every id in ids { @has(id) }
}

spec fn Story.has_revision(self, id: Int, revision: Int) -> Bool {
  @sentences.any(sentence => sentence.id == id and sentence.revision == revision)
}

spec fn same_title_and_editions(was: Story, now: Story) -> Bool {
  now.title == was.title and identical(now.editions, was.editions)
}

spec fn same_apart_from_sentences(was: Story, now: Story) -> Bool {
  same_title_and_editions(was, now) and identical(now.orphans, was.orphans)
}

// The sentences get the ids 1, 2, 3 and so on, which is how the drafts name each other.
pub fn Story.new(title: NonBlankTitle, drafts: [Draft]) -> Story {
  claim succeeds
    == (drafts.size <= 1_000 and every draft in drafts {
      every need in draft.needs { 1 <= need <= drafts.size }
    })

  claim if succeeds {
    result.title == title and result.editions.is_empty() and result.sentences.size == drafts.size
  }

  claim if succeeds {
    every at, sentence in result.sentences {
      sentence.id == at + 1 and is_drafted(sentence, drafts[at])
    }
  }

  if drafts.size > max_sentences { fail Refusal.too_many_sentences }
  sentences = List.filled_by(drafts.size, at => Sentence(at + 1, drafts[at]))
  prove every id in 1..=drafts.size { sentences.any(sentence => sentence.id == id) }

  for draft in drafts { check_needs(draft.needs, sentences) }
  Story { title, sentences, last_id: drafts.size }
}

fn check_needs(needs: [Int], sentences: [Sentence]) {
  claim succeeds == every need in needs { sentences.any(sentence => sentence.id == need) }

  for need in needs {
    if not sentences.any(sentence => sentence.id == need) { fail Refusal.unknown_need(need) }
  }
}

pub fn Story.retitle(edit self, title: NonBlankTitle) {
  claim @title == title
  claim identical(@sentences, old @sentences) and identical(@editions, old @editions)
  claim identical(@orphans, old @orphans)

  @title = title
}

pub fn Story.find(self, id: Int) -> Size? { @sentences.find_where(sentence => sentence.id == id) }

// This is quicker if the sentence is at or next to `at`, as all but one are after any one change.
pub fn Story.find_near(self, id: Int, at: Size) -> Size? {
  claim result == @find(id)

  for near in at - 1..=at + 1 {
    if @sentences.get(near)?.id == id { return near }
  }

  @find(id)
}

pub fn Story.position(self, id: Int) -> Size { @find(id) else fail Refusal.no_such_sentence(id) }

// The master's text for a sentence, or none if it has been removed.
pub fn Story.text_of(self, id: Int) -> Wording? { @sentences[try @find(id)].text }

// The position in front of a sentence, or the story's end.
fn Story.position_before(self, id: Int?) -> Size { @position(id else return @sentences.size) }

spec fn Story.has_place(self, before: Int?) -> Bool {
  if before is some(id) { @has(id) } else { true }
}

// Whether the sentence at this position is just in front of `before`, or is last if that's none.
spec fn Story.is_placed(self, at: Int, before: Int?) -> Bool {
  @sentences.get(at + 1)?.id == before
}

// Returns the new sentence's id.
pub fn Story.add(edit self, draft: Draft, before: Int? = none) -> Int {
  claim succeeds
    == ((old @sentences).size < 1_000
      and (old self).has_all(draft.needs)
      and (old self).has_place(before))

  claim if fails { identical(self, old self) }

  // The new sentence goes where it was asked to, and the others are as they were, in their order.
  claim same_apart_from_sentences(old self, self)
  claim if succeeds {
    @find(result) is some(at)
      and is_drafted(@sentences[at], draft)
      and @is_placed(at, before)
      and identical(@sentences.without(at), old @sentences)
  }

  if @sentences.size >= max_sentences { fail Refusal.too_many_sentences }
  at = @position_before(before)
  check_needs(draft.needs, @sentences)
  @last_id += 1
  @sentences.insert(at, Sentence(@last_id, draft))
  @last_id
}

// Whether this text is the shared sentence's already, while the edition has other words for it.
spec fn Story.hides(self, edition: Str?, id: Int, text: NonBlankWording?) -> Bool {
  edition is some(name) and any sentence in @sentences {
    sentence.id == id
      and text == sentence.text
      and sentence.rewordings.get(name) is some(rewording)
      and rewording != sentence.text
  }
}

// Whether the edit quotes something other than the shared sentence.
spec fn Story.is_misquoted(self, id: Int, change: Edit) -> Bool {
  change.replaces is some(quoted)
    and any sentence in @sentences { sentence.id == id and sentence.text != quoted }
}

// Whether the edit types other words over the edition's rewording, and quotes nothing.
spec fn Story.lacks_quote(self, edition: Str?, id: Int, change: Edit) -> Bool {
  edition is some(name)
    and change.text is some(text)
    and change.replaces is none
    and any sentence in @sentences {
      sentence.id == id and sentence.rewordings.get(name) is some(rewording) and rewording != text
    }
}

// Whether the edit only sends back the edition's rewording, which counts as leaving the text out.
spec fn resends(change: Edit, sentence: Sentence, edition: Str?) -> Bool {
  edition is some(name) and change.text == sentence.rewordings.get(name)
}

// `made_in` is the edition that the edit's author was reading, or none for the master.
pub fn Story.apply(edit self, id: Int, change: Edit, made_in: Str? = none) {
  // An edit is accepted just if it names the latest revision, needs nothing that's missing, quotes
  // the shared sentence where it has to and nothing else, and wouldn't be hidden by a rewording.
  claim succeeds
    == ((old self).has_revision(id, change.revision)
      and (old self).has_all(change.needs else [])
      and not (old self).is_misquoted(id, change)
      and not (old self).lacks_quote(made_in, id, change)
      and not (old self).hides(made_in, id, change.text))

  claim if fails { identical(self, old self) }

  // It reaches the sentence that it names, whose rewordings become conflicts if it's a correction.
  // Nothing else changes.
  claim @sentences.size == (old @sentences).size and same_apart_from_sentences(old self, self)
  claim every at, was in old @sentences {
    if succeeds and was.id == id {
      asked = if resends(change, was, made_in) { Edit { ..change, text: none } } else { change }
      is_edited(was, @sentences[at], asked) and conflicts_follow_text(was, @sentences[at])
    } else {
      identical(@sentences[at], was)
    }
  }

  // The edition that it was made in then has the words that were typed.
  claim if succeeds and made_in is some(name) and change.text is some(text) {
    every sentence in @sentences {
      if sentence.id == id { (sentence.rewordings.get(name) else sentence.text) == text }
    }
  }

  // A shared sentence that the edition doesn't show is only replaced by someone who quotes it.
  claim every at, was in old @sentences {
    if made_in is some(name) and was.rewordings.has(name) and change.replaces != was.text {
      @sentences[at].text == was.text
    }
  }

  // Sending an edition's rewording back to it changes no shared text, and costs no edition its own.
  claim every at, was in old @sentences {
    if made_in is some(name) and change.text == was.rewordings.get(name) {
      @sentences[at].text == was.text and identical(@sentences[at].rewordings, was.rewordings)
    }
  }

  at = @position(id)
  if change.needs is some(needs) { check_needs(needs, @sentences) }
  shared_change = @sentences[at].shared_edit(change, made_in)
  @sentences[at].apply(shared_change)
}

pub fn Story.move(edit self, id: Int, before: Int?) {
  claim succeeds == ((old self).has(id) and (old self).has_place(before))

  // Only this sentence's position changes. To put it in front of itself is to leave it alone.
  claim same_apart_from_sentences(old self, self)
  claim if fails or before == id {
    identical(self, old self)
  } else {
    (old self).find(id) is some(was_at)
      and @find(id) is some(at)
      and @is_placed(at, before)
      and identical(@sentences[at], (old @sentences)[was_at])
      and identical(@sentences.without(at), (old @sentences).without(was_at))
  }

  (from, to) = (@position(id), @position_before(before))
  sentence = @sentences.remove(from)
  @sentences.insert(if to > from { to - 1 } else { to }, sentence)
}

pub fn Story.remove(edit self, id: Int, revision: Int) {
  // A removal is accepted just if it names the latest revision, and no other sentence needs it.
  claim succeeds
    == ((old self).has_revision(id, revision)
      and every other in old @sentences { other.id == id or not other.needs.has(id) })

  // The other sentences are as they were, in their order.
  claim same_title_and_editions(old self, self)
  claim if succeeds {
    identical(@sentences, (old @sentences).filter(sentence => sentence.id != id))
  } else {
    identical(self, old self)
  }

  // Its own rewordings and conflicts become orphans, by the claim on every method, and the earlier
  // orphans stay.
  claim every key, orphan in old @orphans { @orphans.get(key) == orphan }

  at = @position(id)
  @sentences[at].check_revision(revision)
  for other in @sentences {
    if other.id != id and other.needs.has(id) { fail Refusal.still_needed(other.id) }
  }

  for name, _ in @editions {
    invariant every key: (Text, Int) {
      if key.1 == id and @editions.has(key.0) and not _rest.has(key.0) {
        is_right_orphan(@sentences[at], key.0, @orphans.get(key))
      } else {
        @orphans.get(key) == (old @orphans).get(key)
      }
    }

    if @sentences[at].orphan_in(name) is some(orphan) { @orphans[(name, id)] = orphan }
  }

  @sentences.retain(sentence => sentence.id != id)
}

pub fn Story.edition(self, name: Str) -> Edition {
  @editions.get(name) else fail Refusal.no_such_edition
}

spec fn same_other_editions(was: Story, now: Story, name: Str) -> Bool {
  every other: Text {
    other == name or now.editions.get(other) == was.editions.get(other)
  }
}

pub fn Story.set_edition(edit self, name: EditionName, edition: Edition) {
  claim succeeds == ((old @editions).has(name) or (old @editions).size < 20)
  claim if succeeds { @editions.get(name) == edition } else { identical(self, old self) }

  // A new limit leaves every sentence, rewording, conflict and cut alone.
  claim @title == old @title and identical(@sentences, old @sentences)
  claim identical(@orphans, old @orphans) and same_other_editions(old self, self, name)

  if not @editions.has(name) and @editions.size >= max_editions { fail Refusal.too_many_editions }
  @editions[name] = edition
}

pub fn Story.remove_edition(edit self, name: Str) {
  claim succeeds == (old @editions).has(name)
  claim if succeeds { not @editions.has(name) } else { identical(self, old self) }

  // Its own rewordings, conflicts and cuts go with it, and nothing else does.
  claim @title == old @title and same_other_editions(old self, self, name)
  claim @sentences.size == (old @sentences).size
  claim if succeeds {
    every at, was in old @sentences {
      is_settled(was, @sentences[at], name, none) and same_other_cuts(was, @sentences[at], name)
    }
  }

  claim every (other, id), orphan in old @orphans {
    other == name or @orphans.get((other, id)) == orphan
  }

  _ = @edition(name)
  @editions.retain((other, _) => other != name)
  @orphans.retain(((other, _), _) => other != name)
  for edit sentence in @sentences {
    sentence.drop_desk_words(name)
    sentence.lift_cut(name)
  }
}

spec fn Story.has_desk_words(self, name: Str, id: Int) -> Bool {
  any sentence in @sentences {
    sentence.id == id and (sentence.rewordings.has(name) or sentence.conflicts.has(name))
  }
}

// Whether all that has changed is the desk's words for one sentence in one edition.
spec fn settles_only(was: Story, now: Story, name: Str, id: Int, rewording: Wording?) -> Bool {
  same_title_and_editions(was, now)
    and not now.orphans.has((name, id))
    and (every key, orphan in was.orphans { key == (name, id) or now.orphans.get(key) == orphan })
    and now.sentences.size == was.sentences.size
    and every at, sentence in was.sentences {
      if sentence.id == id {
        is_settled(sentence, now.sentences[at], name, rewording)
          and identical(now.sentences[at].cut_from, sentence.cut_from)
      } else {
        identical(now.sentences[at], sentence)
      }
    }
}

// Whether each current rewording, in any edition, is still there unless it's what was quoted.
spec fn loses_only_quoted(was: Story, now: Story, quoted: Str?) -> Bool {
  now.sentences.size == was.sentences.size and every at, sentence in was.sentences {
    every name, words in sentence.rewordings {
      quoted == words or now.sentences[at].rewordings.get(name) == words
    }
  }
}

// `previous` quotes the desk's words that this replaces.
pub fn Story.reword(
  edit self,
  name: Str,
  id: Int,
  revision: Int,
  text: NonBlankWording,
  previous: Str? = none,
) {
  claim loses_only_quoted(old self, self, previous)

  // It has to name the latest revision, and know the words that it replaces unless it repeats them.
  // The limit never stops a conflict from being settled.
  spec is_informed = any sentence in old @sentences {
    sentence.id == id
      and (knows_desk_words(sentence, name, previous) or sentence.rewordings.get(name) == text)
  }

  spec in_all = (old @sentences).sum(sentence => sentence.rewordings.size + sentence.conflicts.size)
  spec has_room = in_all + (old @orphans).size < 1_000 or (old self).has_desk_words(name, id)
  claim succeeds
    == ((old @editions).has(name)
      and (old self).has_revision(id, revision)
      and is_informed
      and has_room)
  claim if succeeds {
    settles_only(old self, self, name, id, text)
  } else {
    identical(self, old self)
  }

  _ = @edition(name)
  at = @position(id)
  in_use =
    @orphans.size + @sentences.sum(sentence => sentence.rewordings.size + sentence.conflicts.size)
  if in_use >= max_rewordings and not @sentences[at].has_desk_words(name) {
    fail Refusal.too_many_rewordings
  }

  @sentences[at].reword(name, revision, text, previous)
}

pub fn Story.drop_desk_words(edit self, name: Str, id: Int, previous: Str? = none) {
  claim loses_only_quoted(old self, self, previous)

  spec has_words = (old self).has_desk_words(name, id) or (old @orphans).has((name, id))
  spec is_informed = match (old @orphans).get((name, id)) {
    some(orphan) => previous is none or previous == orphan.conflict.rewording
    none => any sentence in old @sentences {
      sentence.id == id and knows_desk_words(sentence, name, previous)
    }
  }

  claim succeeds == ((old @editions).has(name) and has_words and is_informed)
  claim if succeeds {
    settles_only(old self, self, name, id, none)
  } else {
    identical(self, old self)
  }

  _ = @edition(name)
  if @orphans.get((name, id)) is some(orphan) {
    orphan.conflict.check_previous(previous)
    _ = @orphans.swap_remove((name, id))
    return
  }

  at = @position(id)
  if not @sentences[at].has_desk_words(name) { fail Refusal.no_such_rewording }
  @sentences[at].check_previous(name, previous)
  @sentences[at].drop_desk_words(name)
}

pub data Rewording is Json { sentence: Int, text: Text }

// The edition's current rewordings, whether or not it shows their sentences, in the master's order.
pub fn Story.rewordings(self, name: Str) -> List<Rewording> {
  spec reworded = @sentences.filter(sentence => sentence.rewordings.has(name))
  claim result.size == reworded.size
  claim every at, listed in result {
    listed.sentence == reworded[at].id and reworded[at].rewordings.get(name) == listed.text
  }

  @sentences.filter_map(sentence => Rewording {
    sentence: sentence.id,
    text: try sentence.rewordings.get(name),
  })
}

pub spec fn Story.has_cut(self, name: Str, id: Int) -> Bool {
  any sentence in @sentences { sentence.id == id and sentence.cut_from.has(name) }
}

// Whether all that has changed is one edition's cut of one sentence.
spec fn cuts_only(was: Story, now: Story, name: Str, id: Int, is_cut: Bool) -> Bool {
  same_apart_from_sentences(was, now)
    and now.last_id == was.last_id
    and now.sentences.size == was.sentences.size
    and every at, sentence in was.sentences {
      if sentence.id == id {
        is_cut_set(sentence, now.sentences[at], name, is_cut)
      } else {
        identical(now.sentences[at], sentence)
      }
    }
}

pub fn Story.cut(edit self, name: Str, id: Int) {
  // Even a repeated cut is refused if the edition would have to go on showing the sentence.
  spec is_possible = not (old self).is_essential(id)
  claim succeeds == ((old @editions).has(name) and (old self).has(id) and is_possible)
  claim if succeeds { cuts_only(old self, self, name, id, true) } else { identical(self, old self) }

  _ = @edition(name)
  at = @position(id)
  if @must_show(at) { fail Refusal.required }
  @sentences[at].cut(name)
}

pub fn Story.lift_cut(edit self, name: Str, id: Int) {
  claim succeeds == (old self).has_cut(name, id)
  claim if succeeds {
    cuts_only(old self, self, name, id, false)
  } else {
    identical(self, old self)
  }

  _ = @edition(name)
  at = @position(id)
  if not @sentences[at].cut_from.has(name) { fail Refusal.no_such_cut }
  @sentences[at].lift_cut(name)
}

// In the master's order.
pub fn Story.cuts(self, name: Str) -> List<Int> {
  claim result == @sentences.map(sentence => sentence.id).filter(id => @has_cut(name, id))

  @sentences.filter_map(sentence => if sentence.cut_from.has(name) {
    some(sentence.id)
  } else {
    none
  })
}
