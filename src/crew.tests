import tasks
import server/scenarios { move_clock }
import ../share/plan { Boards, Frame }
import ./account { joined, signed_in }
import ./decks
import ./main { play }
import ./team { details, invitation_code, new_team, seated }
import ./layers

test "an invitation gives its part to the first person who accepts it" with scenarios {
  play(() => {
    (bea, fin, sam) = (joined("Bea"), joined("Fin"), joined("Sam"))
    id = bea.send(Server.decks.start(details("Alder Street", 20, 4), :framer))
    code = invitation_code(bea, id, :finisher)
    expect fin.send(Server.crew.offer(code))
      == Offer { deck_name: "Alder Street", builder_name: "Bea", part: :finisher }
    expect fin.send(Server.decks.get(id)) fails e and e.kind is :not_found

    expect fin.send(Server.crew.accept(code)) == id
    expect fin.send(Server.decks.get(id)).my_part == :finisher
    expect fin.send(Server.decks.list(none)).decks.size == 1
    expect sam.send(Server.crew.accept(code)) fails e and e.message.contains("has been used")
    expect bea.send(Server.crew.invite(id, :finisher)) fails e and e.message.contains("already has")
    expect bea.send(Server.crew.cancel_invitation(id, :finisher)) fails e
      and e.message.contains("accepted")
  })
}

test "when several people accept at once, one of them gets the part" with scenarios {
  play(() => {
    (bea, people) = (joined("Bea"), [joined("Fin"), joined("Flo"), joined("Fay")])
    id = bea.send(Server.decks.start(details("Alder Street", 20, 4), none))
    accepting = Server.crew.accept(invitation_code(bea, id, :finisher))
    statuses = tasks.map(people, person => person.post_call(accepting).status())
    expect statuses.sorted() == [200, 404, 404]
    for i, person in people {
      expect person.post_call(Server.decks.get(id)).status() == statuses[i]
    }
  })
}

test "an invitation ends when it's replaced, canceled or two weeks old" with scenarios {
  play(() => {
    (bea, fin) = (joined("Bea"), joined("Fin"))
    id = bea.send(Server.decks.start(details("Alder Street", 20, 4), none))
    (replaced, canceled) = (invitation_code(bea, id, :finisher), invitation_code(bea, id, :framer))
    latest = invitation_code(bea, id, :finisher)
    bea.send(Server.crew.cancel_invitation(id, :framer))
    for code in [replaced, canceled] {
      expect fin.send(Server.crew.accept(code)) fails e and e.kind is :not_found
    }

    move_clock(335h)
    expect signed_in("Fin").send(Server.crew.offer(latest)).part == :finisher
    move_clock(1h)
    expect signed_in("Fin").send(Server.crew.accept(latest)) fails e and e.kind is :not_found
  })
}

test "nobody takes a second part, and only the builder sees a link" with scenarios {
  play(() => {
    bea = joined("Bea")
    id = bea.send(Server.decks.start(details("Alder Street", 20, 4), none))
    fred = seated(bea, id, :framer, "Fred")
    code = invitation_code(bea, id, :finisher)
    expect not fred.post_call(Server.decks.get(id)).contains(code)
    for person in [bea, fred] {
      expect person.send(Server.crew.accept(code)) fails e
        and e.message.contains("already on this deck")
    }
  })
}

test "someone who leaves or is removed loses the deck" with scenarios {
  play(() => {
    team = new_team()
    team.builder.send(Server.crew.remove(team.id, Seen.of(team.holder(:framer))))
    team.finisher.send(Server.crew.leave(team.id))
    for person in [copy team.framer, copy team.finisher] {
      expect person.send(Server.decks.get(team.id)) fails e and e.kind is :not_found
      expect person.send(Server.history.list(team.id, none)) fails e and e.kind is :not_found
      for call in [
        Server.layers.save_frame(team.id, Frame {}, Frame {}),
        Server.layers.save_boards(team.id, Boards {}, Boards {}),
        Server.history.add_note(team.id, "Hello"),
      ] {
        expect person.send(call) fails e and e.kind is :not_found
      }

      expect person.send(Server.decks.list(none)).decks.is_empty()
    }
  })
}

test "a late Remove doesn't remove whoever has the part now" with scenarios {
  play(() => {
    team = new_team()
    fred = team.holder(:framer)
    team.framer.send(Server.crew.leave(team.id))
    _ = seated(team.builder, team.id, :framer, "Flo")
    expect team.builder.send(Server.crew.remove(team.id, Seen.of(fred))) fails e
      and e.message.contains("changed")
    expect team.holder(:framer).name == "Flo"
  })
}

test "the builder keeps their own part, and only they pick the others" with scenarios {
  play(() => {
    bea = joined("Bea")
    id = bea.send(Server.decks.start(details("Alder Street", 20, 4), :framer))
    fin = seated(bea, id, :finisher, "Fin")
    own = Seen.of(bea.send(Server.decks.get(id)).seats[0].holder else panic("Bea is the framer"))
    expect bea.send(Server.crew.leave(id)) fails e and e.kind is :forbidden
    expect bea.send(Server.crew.remove(id, own)) fails e and e.kind is :forbidden
    for call in [
      Server.crew.invite(id, :homeowner),
      Server.crew.cancel_invitation(id, :homeowner),
      Server.crew.remove(id, own),
    ] {
      expect fin.send(call) fails e and e.message.starts_with("Only the builder")
    }
  })
}
