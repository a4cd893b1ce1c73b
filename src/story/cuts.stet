// Makes and lifts the desk's cuts.
part of story

pub fn Story.cut(edit self, name: Str, id: Int) {
  // Even a repeated cut is refused if the edition would have to go on showing the sentence.
  spec is_possible = not (old self).is_essential(id)
  claim succeeds == ((old @editions).has(name) and (old self).has(id) and is_possible)
  claim if succeeds { cuts_only(old self, self, name, id, true) } else { identical(self, old self) }

  _ = @edition(name)
  at = @position(id)
  if @must_show(at) { fail Refusal.required }
  @sentences[at].cut(name)
}

pub fn Story.lift_cut(edit self, name: Str, id: Int) {
  claim succeeds == (old self).has_cut(name, id)
  claim if succeeds {
    cuts_only(old self, self, name, id, false)
  } else {
    identical(self, old self)
  }

  _ = @edition(name)
  at = @position(id)
  if not @sentences[at].cut_from.has(name) { fail Refusal.no_such_cut }
  @sentences[at].lift_cut(name)
}

// In the master's order.
pub fn Story.cuts(self, name: Str) -> List<Int> {
  claim result == @sentences.map(sentence => sentence.id).filter(id => @has_cut(name, id))

  @sentences.filter_map(sentence => if sentence.cut_from.has(name) {
    some(sentence.id)
  } else {
    none
  })
}
