import tasks
import server/scenarios { kill, start }
import ../share/plan { plan_of }
import ./account { joined, signed_in }
import ./main { play }
import ./team { new_team }

fn drawn() -> Plan { plan_of(20, 4, joists: [48, 96], joints: [(1, 48), (2, 96)]) }

test "nobody but its owner can save a layer" with scenarios {
  play(() => {
    team = new_team()
    framing = Server.layers.save_frame(team.id, Frame {}, drawn().frame)
    finishing = Server.layers.save_boards(team.id, Boards {}, drawn().boards)
    for person in [copy team.finisher, copy team.homeowner, copy team.builder] {
      expect person.send(framing) fails e and e.message == "Only the framer can change the joists."
    }

    for person in [copy team.framer, copy team.homeowner, copy team.builder] {
      expect person.send(finishing) fails e
        and e.message == "Only the finisher can change the boards."
    }

    for stranger in [joined("Sam"), signed_in("admin")] {
      expect stranger.send(framing) fails e and e.kind is :not_found
      expect stranger.send(finishing) fails e and e.kind is :not_found
    }

    expect team.deck().plan == plan_of(20, 4)
  })
}

test "the framer and the finisher save at once, and both layers last through a crash"
    with scenarios {
  play(() => {
    team = new_team()
    _ = tasks.all(
      () => team.framer.send(Server.layers.save_frame(team.id, Frame {}, drawn().frame)),
      () => team.finisher.send(Server.layers.save_boards(team.id, Boards {}, drawn().boards)),
    )
    kill()
    start([])
    expect team.deck().plan == drawn() and team.deck().standing.revision == 3
  })
}

test "a draft that began from an older layer doesn't replace a newer one" with scenarios {
  play(() => {
    team = new_team()
    team.save_joists([60])
    team.save_joints([(1, 60)])
    expect team.framer.send(Server.layers.save_frame(team.id, Frame {}, drawn().frame)) fails e
      and e.message.contains("another screen")
    expect team.finisher.send(Server.layers.save_boards(team.id, Boards {}, drawn().boards)) fails e
      and e.message.contains("another screen")
    expect team.deck().plan == plan_of(20, 4, joists: [60], joints: [(1, 60)])
  })
}

test "an impossible layer is refused, with the reason" with scenarios {
  play(() => {
    team = new_team()
    expect team.save_joists([48, 49]) fails e
      and e.message == `The joists at 48" and 49" would overlap.`
    expect team.save_joints([(3, 250)]) fails e
      and e.message == `The joint at 250" in row 3 would be off the deck.`
    expect team.deck().standing.revision == 1
  })
}
