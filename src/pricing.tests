import tasks
import server/scenarios { TestClient, kill, start, stored_rows }
import ../share/prices { alder_prices, porch_prices }
import ./account { joined }
import ./decks
import ./main { play }
import ./team { Team, details, new_team, seated, start_deck, two_decks }

test "everyone on a deck reads its price list, and only the builder saves it" with scenarios {
  play(() => {
    team = new_team()
    expect team.deck().prices
      == PriceList { boards: [], joist_foot: none, box: none, box_size: 350, spares: 0, tax: 0 }
    team.save_prices(porch_prices())
    kill()
    start([])
    for person in [copy team.framer, copy team.finisher, copy team.homeowner] {
      expect person.send(Server.pricing.save(team.id, porch_prices(), PriceList {})) fails e
        and e.kind is :forbidden
      expect person.send(Server.decks.get(team.id)).prices == porch_prices()
    }

    sam = joined("Sam")
    real = sam.post_call(Server.pricing.save(team.id, porch_prices(), PriceList {}))
    made_up = sam.post_call(Server.pricing.save("made-up", porch_prices(), PriceList {}))
    expect real.status() == 404 and (real.status(), real.body) == (made_up.status(), made_up.body)
  })
}

test "a changed list adds a line but no revision, and an unchanged one adds nothing"
    with scenarios {
  play(() => {
    team = new_team()
    for _ in 0..2 { team.save_prices(porch_prices()) }
    lines = team.lines(team.builder)
    expect lines[..2].map(it => copy it.what) == [:saved_prices, :joined(:homeowner)]
    expect lines[0].name == "Bea" and team.deck().standing.revision == 1
  })
}

test "of several lists that are sent at once, one is saved and the rest are refused"
    with scenarios {
  play(() => {
    team = new_team()
    replies = tasks.map_index(4, i => {
      team.builder.post_call(
        Server.pricing.save(team.id, PriceList {}, PriceList { spares: i + 1 })
      )
    })

    expect replies[team.deck().prices.spares - 1].status() < 300
    expect replies.count(it => it.contains("saved from another screen")) == 3
  })
}

test "the server refuses a bad value by name, whatever the page does" with scenarios {
  play(() => {
    team = new_team()
    kind = `{"wood":"cedar","width":"standard","length":2304}`
    good = `{"boards":[{"kind":KIND,"price":0,"on_hand":0}],"joist_foot":0,"box":0,"box_size":1,"spares":0,"tax":0}`.replace(
      "KIND",
      kind,
    )
    for (name, was, bad) in [
      ("price", "0", "1850.5"),
      ("price", "0", "-100"),
      ("on_hand", "0", "10000"),
      ("joist_foot", "0", "1000000"),
      ("box", "0", "1000000"),
      ("box_size", "1", "0"),
      ("spares", "0", "26"),
      ("tax", "0", "25001"),
    ] {
      sent = good.replace("\"{name}\":{was}", "\"{name}\":{bad}")
      body = "\{\"id\":\"{team.id}\",\"began_from\":{good},\"prices\":{sent}}"
      reply = team.builder.new_request("POST", "/_calls/pricing/save", body).send()
      expect reply.status() == 400 and reply.contains(".{name}")
    }
  })
}

// The deck that the newest price list's line names, as this person reads it.
fn source_named(team: Team, reader: TestClient) -> Text? {
  lines = team.lines(reader)
  line = lines.first_where(it => it.what is :saved_prices | :saved_copied_prices(_))
  if line?.what is some(:saved_copied_prices(source)) { source.name } else { none }
}

test "a copy's line keeps the name that its deck had at the save" with scenarios {
  play(() => {
    (porch, alder) = two_decks()
    alder.rename("Elm Street")
    porch.save_prices(alder_prices(), copied_from: alder.id)
    alder.rename("Birch Lane")
    expect source_named(porch, porch.builder) == "Elm Street"
    alder.delete()
    kill()
    start([])
    expect source_named(porch, porch.builder) == "Elm Street"
  })
}

test "a save can't name this deck, a deleted one or someone else's" with scenarios {
  play(() => {
    (porch, alder) = two_decks()
    alder.delete()
    freds = List.filled_by(2, _ => porch.another_deck(porch.framer, "Fred's", 12, 8))
    freds[0].seat(porch.builder, :framer)
    for i, id in [porch.id, alder.id, freds[0].id, freds[1].id, "made-up"] {
      porch.save_prices(PriceList { spares: i }, copied_from: id)
      expect porch.deck().prices.spares == i and source_named(porch, porch.builder) is none
    }
  })
}

test "only those who are on the deck that was copied from read its name" with scenarios {
  play(() => {
    (porch, alder) = two_decks()
    porch.remove(:homeowner)
    pat = seated(porch.builder, porch.id, :homeowner, "Pat")
    porch.save_prices(alder_prices(), copied_from: alder.id)
    people = [copy porch.builder, copy porch.framer, copy porch.finisher, copy pat]
    expect people.map(it => source_named(porch, it) is not none) == [true, true, true, false]
    reply = pat.post_call(Server.history.list(porch.id, none))
    expect reply.contains("saved_prices")
      and not reply.contains("Alder")
      and not reply.contains(alder.id)

    alder.remove(:finisher)
    alder.remove(:homeowner)
    alder.seat(pat, :homeowner)
    expect people.map(it => source_named(porch, it) is not none) == [true, true, false, true]

    alder.delete()
    expect people.map(it => source_named(porch, it) is not none) == [true, true, false, true]
  })
}

test "a deleted deck's crew is kept only if a line names the deck, even after a restart"
    with scenarios {
  play(() => {
    (porch, alder) = two_decks()
    porch.save_prices(alder_prices(), copied_from: alder.id)
    kill()
    start([])
    alder.delete()
    expect source_named(porch, porch.framer) == "Alder Street"
    porch.delete()
    expect stored_rows("last_crews").size == 1
  })
}

test "a builder is offered all their other decks, newest first, and nobody else's" with scenarios {
  play(() => {
    (porch, _) = two_decks()
    for i in 0..13 { _ = start_deck(porch.builder, "Deck {i}", 10, 6) }

    freds = porch.another_deck(porch.framer, "Fred's", 12, 8)
    freds.seat(porch.builder, :framer)

    offered = porch.builder.send(Server.decks.price_sources(porch.id))
    expect offered.map(it => copy it.details)
      == List.filled_by(13, i => details("Deck {12 - i}", 10, 6)) + [details("Alder Street", 20, 4)]
    expect porch.framer.send(Server.decks.price_sources(freds.id)).is_empty()
    expect porch.framer.send(Server.decks.price_sources(porch.id)) fails e and e.kind is :forbidden
  })
}
