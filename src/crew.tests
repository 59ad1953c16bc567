import tasks
import server/scenarios { TestClient, day, move_clock }
import ../share/plan { Boards, Frame, plan_of }
import ./account { joined, signed_in }
import ./decks
import ./main { play }
import ./people { set_disabled_by_name }
import ./team { invitation_code, new_team, seated, start_deck }
import ./layers

test "an invitation gives its part to the first person who accepts it" with scenarios {
  play(() => {
    (bea, fin, sam) = (joined("Bea"), joined("Fin"), joined("Sam"))
    id = start_deck(bea, part: :framer)
    code = invitation_code(bea, id, :finisher)
    expect fin.send(Server.crew.offer(code))
      == Offer { deck_name: "Alder Street", builder_name: "Bea", part: :finisher }
    expect fin.send(Server.decks.get(id)) fails e and e.kind is :not_found

    expect fin.send(Server.crew.accept(code)) == id
    expect fin.send(Server.decks.get(id)).my_part == :finisher
    expect fin.send(Server.decks.list(none)).decks.size == 1
    expect sam.send(Server.crew.accept(code)) fails e and e.message.contains("has been used")
    expect bea.send(Server.crew.invite(id, :finisher)) fails e and e.message.contains("already has")
    expect bea.send(Server.crew.cancel_invitation(id, :finisher)) fails e
      and e.message.contains("accepted")
  })
}

test "when several people accept at once, one of them gets the part" with scenarios {
  play(() => {
    (bea, people) = (joined("Bea"), [joined("Fin"), joined("Flo"), joined("Fay")])
    id = start_deck(bea)
    accepting = Server.crew.accept(invitation_code(bea, id, :finisher))
    statuses = tasks.map(people, person => person.post_call(accepting).status())
    expect statuses.sorted() == [200, 404, 404]
    for i, person in people {
      expect person.post_call(Server.decks.get(id)).status() == statuses[i]
    }
  })
}

test "an invitation ends when it's replaced, canceled or two weeks old" with scenarios {
  play(() => {
    (bea, fin) = (joined("Bea"), joined("Fin"))
    id = start_deck(bea)
    (replaced, canceled) = (invitation_code(bea, id, :finisher), invitation_code(bea, id, :framer))
    latest = invitation_code(bea, id, :finisher)
    bea.send(Server.crew.cancel_invitation(id, :framer))
    for code in [replaced, canceled] {
      expect fin.send(Server.crew.accept(code)) fails e and e.kind is :not_found
    }

    move_clock(335h)
    expect signed_in("Fin").send(Server.crew.offer(latest)).part == :finisher
    move_clock(1h)
    expect signed_in("Fin").send(Server.crew.accept(latest)) fails e and e.kind is :not_found
  })
}

// Opening the link and accepting it both get just the answer that a made-up one does.
fn expect_turned_away(person: TestClient, code: Str) {
  made_up = person.post_call(Server.crew.offer("made-up"))
  expect made_up.status() == 404
  for reply in [
    person.post_call(Server.crew.offer(code)),
    person.post_call(Server.crew.accept(code)),
  ] {
    expect (reply.status(), reply.body) == (made_up.status(), made_up.body)
  }
}

test "a disabled builder's link is held back, and works again if it has time left" with scenarios {
  days_disabled = each(2, 15)
  play(() => {
    (ann, bo) = (joined("Ann"), joined("Bo"))
    id = start_deck(ann)
    fred = seated(ann, id, :framer, "Fred")
    code = invitation_code(ann, id, :homeowner)

    set_disabled_by_name("Ann", true)
    expect_turned_away(bo, code)
    expect_turned_away(fred, code)
    expect bo.send(Server.decks.get(id)) fails e and e.kind is :not_found
    fred.send(Server.layers.save_frame(id, Frame {}, plan_of(20, 4, joists: [48]).frame))
    expect fred.send(Server.decks.get(id)).standing.revision == 2

    move_clock(day * days_disabled)
    set_disabled_by_name("Ann", false)
    returning = signed_in("Bo")
    if days_disabled == 2 {
      expect returning.send(Server.crew.accept(code)) == id
      expect returning.send(Server.decks.get(id)).my_part == :homeowner
    } else {
      expect_turned_away(returning, code)
    }
  })
}

test "nobody takes a second part, and only the builder sees a link" with scenarios {
  play(() => {
    bea = joined("Bea")
    id = start_deck(bea)
    fred = seated(bea, id, :framer, "Fred")
    code = invitation_code(bea, id, :finisher)
    expect not fred.post_call(Server.decks.get(id)).contains(code)
    for person in [bea, fred] {
      expect person.send(Server.crew.accept(code)) fails e
        and e.message.contains("already on this deck")
    }
  })
}

test "someone who leaves or is removed loses the deck" with scenarios {
  play(() => {
    team = new_team()
    team.remove(:framer)
    team.leave(team.finisher)
    for person in [copy team.framer, copy team.finisher] {
      expect person.send(Server.decks.get(team.id)) fails e and e.kind is :not_found
      expect person.send(Server.history.list(team.id, none)) fails e and e.kind is :not_found
      for call in [
        Server.layers.save_frame(team.id, Frame {}, Frame {}),
        Server.layers.save_boards(team.id, Boards {}, Boards {}),
        Server.history.add_note(team.id, "Hello"),
      ] {
        expect person.send(call) fails e and e.kind is :not_found
      }

      expect person.send(Server.decks.list(none)).decks.is_empty()
    }
  })
}

test "a late Remove doesn't remove whoever has the part now" with scenarios {
  play(() => {
    team = new_team()
    fred = team.holder(:framer)
    team.leave(team.framer)
    _ = seated(team.builder, team.id, :framer, "Flo")
    expect team.builder.send(Server.crew.remove(team.id, Seen.of(fred))) fails e
      and e.message.contains("changed")
    expect team.holder(:framer).name == "Flo"
  })
}

test "the builder keeps their own part, and only they pick the others" with scenarios {
  play(() => {
    bea = joined("Bea")
    id = start_deck(bea, part: :framer)
    fin = seated(bea, id, :finisher, "Fin")
    own = Seen.of(bea.send(Server.decks.get(id)).seats[0].holder else panic("Bea is the framer"))
    expect bea.send(Server.crew.leave(id)) fails e and e.kind is :forbidden
    expect bea.send(Server.crew.remove(id, own)) fails e and e.kind is :forbidden
    for call in [
      Server.crew.invite(id, :homeowner),
      Server.crew.cancel_invitation(id, :homeowner),
      Server.crew.remove(id, own),
    ] {
      expect fin.send(call) fails e and e.message.starts_with("Only the builder")
    }
  })
}
