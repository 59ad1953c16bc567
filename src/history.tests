import server/scenarios { kill, start }
import ./account { joined }
import ./main { play }
import ./team { new_team }

test "the history says who did what, and which change ended the approval" with scenarios {
  play(() => {
    team = new_team()
    team.draw()
    team.approve()
    team.draw()
    team.add_note(team.homeowner, "Lovely.")
    team.save_joists([48, 192])

    entries = team.lines(team.finisher)
    expected: List<(Text, Happening, Int, Bool)> = [
      ("Fred", :saved_joists(2), 4, true),
      ("Hana", :note("Lovely."), 3, false),
      ("Hana", :approved, 3, false),
      ("Fin", :saved_boards(9), 3, false),
      ("Fred", :saved_joists(9), 2, false),
      ("Hana", :joined(:homeowner), 1, false),
      ("Fin", :joined(:finisher), 1, false),
      ("Fred", :joined(:framer), 1, false),
      ("Bea", :started, 1, false),
    ]

    expect entries.map(it => (copy it.name, copy it.what, it.revision, it.ended_approval))
      == expected
  })
}

test "a note that's sent again after a crash is saved once" with scenarios {
  play(() => {
    team = new_team()
    same_call = team.homeowner.with_header("idempotency-key", "k1")
    same_call.send(Server.history.add_note(team.id, "Lovely."))
    kill()
    start([])
    same_call.send(Server.history.add_note(team.id, "Lovely."))
    entries = team.lines(team.framer)
    expect entries.count(it => it.what is :note(_)) == 1
  })
}

test "a stranger can't read a history or add to it" with scenarios {
  play(() => {
    (team, sam) = (new_team(), joined("Sam"))
    expect sam.send(Server.history.list(team.id, none)) fails e and e.kind is :not_found
    expect sam.send(Server.history.add_note(team.id, "Hello")) fails e and e.kind is :not_found
  })
}
