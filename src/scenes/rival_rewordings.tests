// The desk's editors replace and delete each other's rewordings only by quoting them.
import tasks
import server/scenarios
import ./newsroom { correction, hire, refusal_of, rewording, with_server }
import ./samples/dock_fire

with scenarios

test "a rewording is only replaced by someone who quotes it" {
  with_server(() => {
    (dee, eve) = (hire("dee", "desk"), hire("eve", "desk"))
    (_, print, _) = dock_fire.file_with_editions(dee)
    rewording_path = "{print}/rewordings/1"
    expect dee.put(rewording_path, rewording(1, "Fire kills three.")).status() == 204
    before = dee.get(print).body
    for (body, code) in [
      (rewording(1, "Three dead."), "rewording_changed"),
      (`{"revision":1,"text":"Three dead.","previous":null}`, "rewording_changed"),
      (rewording(1, "Three dead.", previous: "Fire kills two."), "rewording_changed"),
      (rewording(1, "Three dead.", previous: "Fire kills three. "), "rewording_changed"),
      (rewording(9, "Three dead."), "stale_revision"),
      (rewording(9, "Fire kills three."), "stale_revision"),
    ] {
      expect refusal_of(eve.put(rewording_path, body)) == code and dee.get(print).body == before
    }

    quoting = rewording(1, "Three dead.", previous: "Fire kills three.")
    for body in [
      quoting,
      quoting,
      rewording(1, "Three dead."),
      rewording(1, "Three dead.", previous: ""),
    ] {
      expect eve.put(rewording_path, body).status() == 204
      expect dee.get(print).text_at("text").starts_with("Three dead. Follow")
    }

    first = rewording(1, "See the web.", previous: "More online.")
    expect refusal_of(eve.put("{print}/rewordings/2", first)) == "rewording_changed"
    expect eve.put("{print}/rewordings/9", first).status() == 404
  })
}

test "settling a conflict late doesn't delete the rewording that has settled it" {
  with_server(() => {
    (dee, eve) = (hire("dee", "desk"), hire("eve", "desk"))
    (path, print, _) = dock_fire.file_with_editions(dee)
    rewording_path = "{print}/rewordings/1"
    expect dee.put(rewording_path, rewording(1, "Three dead.")).status() == 204
    expect dee.patch("{path}/sentences/1", correction(1, "A fire killed four people.")).status()
      == 200
    expect eve.get(print).int_at("conflicts.size") == 1
      and eve.get(print).json_at("rewordings") == "[]"

    expect dee.put(rewording_path, rewording(2, "Four dead.")).status() == 204
    for query in ["", "?previous=Three%20dead."] {
      expect refusal_of(eve.delete("{rewording_path}{query}")) == "rewording_changed"
    }

    expect dee.get(print).text_at("text").starts_with("Four dead. Follow")
    for status in [204, 404] {
      expect eve.delete("{rewording_path}?previous=Four%20dead.").status() == status
    }
  })
}

test "a conflict is settled with no quotation or the right one, even if its sentence is removed" {
  with_server(() => {
    dee = hire("dee", "desk")
    (path, print, _) = dock_fire.file_with_editions(dee)
    for (id, words) in [(4, "Police probe."), (3, "Road shut.")] {
      expect dee.put("{print}/rewordings/{id}", rewording(1, words)).status() == 204
      expect dee.patch("{path}/sentences/{id}", correction(1, "It's over.")).status() == 200
    }

    if each(false, true) {
      expect dee.delete("{path}/sentences/4?revision=2").status() == 204
    }

    for wrong in ["Road%20shut.", "It%27s%20over.", ""] {
      expect refusal_of(dee.delete("{print}/rewordings/4?previous={wrong}")) == "rewording_changed"
    }

    same_words = rewording(2, "Road shut.", previous: "Police probe.")
    expect refusal_of(dee.put("{print}/rewordings/3", same_words)) == "rewording_changed"
    expect dee.get(print).int_at("conflicts.size") == 2

    expect dee.delete("{print}/rewordings/3").status() == 204
    expect dee.delete("{print}/rewordings/4?previous=Police%20probe.").status() == 204
    expect dee.get(print).json_at("conflicts") == "[]"
  })
}

test "any rewording can be quoted in a query, however long it is and whatever it has" {
  with_server(() => {
    dee = hire("dee", "desk")
    (_, print, _) = dock_fire.file_with_editions(dee)
    for words in [" 1+1 & 50% = “a/../b”; #2? ", "é".repeat(1_000)] {
      expect dee.put("{print}/rewordings/1", rewording(1, words)).status() == 204
      expect dee.delete("{print}/rewordings/1?previous={words.percent_encode()}").status() == 204
    }
  })
}

test "of three editors who reword one sentence at once, one wins and the others are told" {
  with_server(() => {
    editors = ["dee", "eve", "flo"].map(name => hire(name, "desk"))
    (_, print, _) = dock_fire.file_with_editions(editors[0])
    statuses = simulate(only: [], () => tasks.map_index(3, i => {
      editors[i].put("{print}/rewordings/1", rewording(1, "Version {i}.")).status()
    }))

    expect statuses.sorted() == [204, 409, 409]
    winner = statuses.find(204) else panic("one was 204")
    expect editors[0].get(print).text_at("rewordings.0.text") == "Version {winner}."
  })
}

test "when two editors settle one conflict at once, the new words are kept" {
  with_server(() => {
    (dee, eve) = (hire("dee", "desk"), hire("eve", "desk"))
    (path, print, _) = dock_fire.file_with_editions(dee)
    rewording_path = "{print}/rewordings/1"
    expect dee.put(rewording_path, rewording(1, "Three dead.")).status() == 204
    expect dee.patch("{path}/sentences/1", correction(1, "A fire killed four people.")).status()
      == 200
    statuses = simulate(
      only: [],
      () => tasks.all(
        () => dee.put(rewording_path, rewording(2, "Four dead.")).status(),
        () => eve.delete(rewording_path).status(),
      ),
    )

    expect statuses is (204, 204) | (204, 409)
    expect dee.get(print).json_at("rewordings") == `[{"sentence":1,"text":"Four dead."}]`
  })
}
