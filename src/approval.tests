import tasks
import server/scenarios
import ../share/lengths { inch }
import ../share/plan { Boards, Frame }
import ../share/prices { PriceList, porch_prices }
import ./main { play }
import ./team { Team, new_team, porch_team, proposal }
import ./layers
import ./pricing

test "a plan can't be approved until everything lands, and the homeowner is told why"
    with scenarios {
  play(() => {
    team = new_team()
    expect team.approve() fails e
      and e.message
        == "This can't be approved yet. There are no joists yet. 9 pieces are longer than any board available."
    team.draw()
    team.save_joists([48, 191])
    expect team.approve() fails e
      and e.message == "This can't be approved yet. 4 joints hang in the air."
    team.save_joists([48, 192])
    team.approve()
    expect team.is_approved()
  })
}

test "only the homeowner approves, or takes that back" with scenarios {
  play(() => {
    team = new_team()
    team.draw()
    others = [copy team.builder, copy team.framer, copy team.finisher]
    approving = Server.approval.approve(team.id, Seen.of(proposal(team.deck())))
    for person in others {
      expect person.send(approving) fails e and e.kind is :forbidden
    }

    team.homeowner.send(approving)

    withdrawing = Server.approval.withdraw(team.id, Seen.of(team.deck().standing))
    for person in others {
      expect person.send(withdrawing) fails e and e.kind is :forbidden
    }

    team.homeowner.send(withdrawing)
    expect not team.is_approved()
  })
}

test "a change to either layer cancels the approval, and changing back doesn't restore it"
    with scenarios {
  play(() => {
    team = new_team()
    team.draw()
    team.approve()
    team.draw()
    expect team.is_approved()

    team.save_joists([48, 192])
    expect not team.is_approved()
    team.draw()
    expect not team.is_approved()

    team.approve()
    team.save_boards(Boards { ..team.deck().plan.boards, wood: :ipe })
    expect not team.is_approved()
  })
}

test "the approval goes with the homeowner, but not with anyone else" with scenarios {
  play(() => {
    team = new_team()
    team.draw()
    team.approve()
    team.leave(team.framer)
    expect team.is_approved()
    team.remove(:homeowner)
    expect not team.is_approved()
  })
}

test "the homeowner can't approve a plan that they haven't seen" with scenarios {
  play(() => {
    team = new_team()
    team.draw()
    seen = Seen.of(proposal(team.deck()))
    team.save_joists([48, 192])
    expect team.homeowner.send(Server.approval.approve(team.id, seen)) fails e
      and e.message == changed
    expect not team.is_approved()
  })
}

test "an approval that races with a change doesn't stand, whichever comes first" with scenarios {
  (approval_delay, save_delay) = each((0ms, 0ms), (0ms, 50ms), (50ms, 0ms))
  play(() => {
    team = new_team()
    team.draw()
    seen = team.deck()
    _ = tasks.all(
      () => {
        _ = tasks.sleep(approval_delay)
        team.homeowner.post_call(Server.approval.approve(team.id, Seen.of(proposal(seen))))
      },
      () => {
        _ = tasks.sleep(save_delay)
        team.framer.send(Server.layers.save_frame(team.id, seen.plan.frame, Frame {}))
      },
    )
    expect team.deck().plan.frame == Frame {} and not team.is_approved()
  })
}

test "the homeowner can't approve any total but the deck's" with scenarios {
  play(() => {
    team = porch_team()
    for total in [some(444_35), some(444_37), none] {
      seen = Seen.of(Proposal { ..proposal(team.deck()), total })
      expect team.homeowner.send(Server.approval.approve(team.id, seen)) fails e
        and e.message == changed
    }
  })
}

test "a list that's changed and put back holds up an Approve, but not a Take back" with scenarios {
  play(() => {
    team = porch_team()
    is_approved = each(true, false)
    if is_approved { team.approve() }
    seen = proposal(team.deck())
    team.save_prices(PriceList { ..porch_prices(), tax: 0 })
    team.save_prices(porch_prices())
    expect team.homeowner.send(Server.approval.approve(team.id, Seen.of(seen))) fails e
      and e.message == changed
    expect team.is_approved() == is_approved
    team.homeowner.send(Server.approval.withdraw(team.id, Seen.of(seen.standing)))
    expect not team.is_approved()
  })
}

test "of an approval and a higher price that race, only the first takes effect" with scenarios {
  (approval_delay, save_delay) = each((0ms, 0ms), (0ms, 50ms), (50ms, 0ms))
  play(() => {
    team = porch_team()
    (seen, higher) = (Seen.of(proposal(team.deck())), PriceList { ..porch_prices(), box: 33_00 })
    (approving, saving) = tasks.all(
      () => {
        _ = tasks.sleep(approval_delay)
        team.homeowner.post_call(Server.approval.approve(team.id, seen))
      },
      () => {
        _ = tasks.sleep(save_delay)
        team.builder.post_call(Server.pricing.save(team.id, porch_prices(), higher))
      },
    )
    is_approved = team.is_approved()
    expect (approving.status() < 300, saving.status() < 300) == (is_approved, not is_approved)
    expect team.deck().prices == if is_approved { porch_prices() } else { higher }
    if approval_delay != save_delay { expect is_approved == (approval_delay < save_delay) }
  })
}

type Move = approve | withdraw | move_a_joist | leave_and_return

fn Team.make(self, move: Move) {
  match move {
    :approve => @approve()
    :withdraw => @withdraw()
    :move_a_joist =>
      @save_joists([48, if @deck().plan.frame.joists[1].at == 96 * inch { 120 } else { 96 }, 192])
    :leave_and_return => {
      @leave(@homeowner)
      @seat(@homeowner, :homeowner)
    }
  }
}

test "a decision does nothing once the plan or its approval has changed, even back again"
    with scenarios {
  set_time_limit(2m)
  moves = [Move.all[each(0..4)], Move.all[each(0..4)], Move.all[each(0..4)]]
  play(() => {
    team = new_team()
    team.draw()
    var overtaken = List<Proposal>()
    for move in moves {
      (seen, was_approved) = (proposal(team.deck()), team.is_approved())
      team.make(move)
      if move is :move_a_joist or team.is_approved() != was_approved { overtaken.push(seen) }
    }

    latest = team.deck().standing
    for seen in overtaken {
      _ = team.homeowner.post_call(Server.approval.approve(team.id, Seen.of(seen)))
      expect team.deck().standing == latest
      _ = team.homeowner.post_call(Server.approval.withdraw(team.id, Seen.of(seen.standing)))
      expect team.deck().standing == latest
    }
  })
}
