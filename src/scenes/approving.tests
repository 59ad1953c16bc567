// The homeowner's screen.
import test_tabs { becomes_true, css, wait }
import server/scenarios
import ../main { play }
import ../team { new_team }

test "the homeowner approves once it's ready, and can take that back" with scenarios, test_tabs {
  play(() => {
    team = new_team()
    team.draw()
    team.save_joists([48])
    tab = team.open(team.homeowner)
    expect tab.is_disabled("Approve this plan")
    expect tab.texts(css(".approval p")) == ["4 joints hang in the air."]

    team.draw()
    expect team.open(team.builder).is_visible("It's waiting for Hana.")
    expect not team.open(team.finisher).is_visible("Approve this plan")
    tab.reload()
    tab.click("Approve this plan")
    expect tab.has_text(css(".approval"), "Hana approved revision 5 on Mar 1, 2027.")
    expect not team.open(team.builder).is_visible("Take back approval")
    tab.click("Take back approval")
    expect not team.is_approved() and tab.is_visible("Ready for your approval")
  })
}

test "the homeowner is warned of lined-up joints first" with scenarios, test_tabs {
  play(() => {
    team = new_team()
    team.draw()
    team.save_joints(List.filled_by(9, i => (i + 1, if i < 3 or i % 2 == 0 { 48 } else { 192 })))
    tab = team.open(team.homeowner)
    tab.click("Approve this plan")
    expect tab.is_visible("3 joints line up with the next row, which shows as a seam.")
    tab.click("Cancel")
    expect not team.is_approved()
    tab.click("Approve this plan")
    tab.click("Approve anyway")
    expect team.is_approved()
  })
}

test "Approve is stopped once if the plan changes while it's on the screen"
    with scenarios, test_tabs {
  play(() => {
    team = new_team()
    team.draw()
    tab = team.open(team.homeowner)
    team.save_joints(List.filled_by(9, i => (i + 1, if i % 2 == 0 { 96 } else { 144 })))
    expect becomes_true(5s, () => tab.has_text(css("hgroup"), "Revision 4"))
    tab.click("Approve this plan")
    expect tab.has_text(css("body"), "has changed since") and not team.is_approved()
    tab.click("Approve this plan")
    expect team.is_approved()
  })
}

test "an approval whose reply is lost still shows" with scenarios, test_tabs {
  play(() => {
    team = new_team()
    team.draw()
    tab = team.open(team.homeowner)
    tab.set_network(:lost_reply(1))
    tab.click("Approve this plan")
    wait(20s)
    expect team.is_approved() and tab.is_visible("Take back approval")
    expect not tab.has_text(css("body"), "has changed since")
  })
}

test "the homeowner is warned of joists that are far apart" with scenarios, test_tabs {
  play(() => {
    team = new_team()
    team.draw()
    team.save_joists([48, 192])
    tab = team.open(team.homeowner)
    tab.click("Approve this plan")
    expect tab.is_visible("Some joists are far enough apart that the boards may sag.")
  })
}

test "Approve anyway is stopped if the plan changes behind the warning" with scenarios, test_tabs {
  play(() => {
    team = new_team()
    team.draw()
    team.save_joists([48, 192])
    tab = team.open(team.homeowner)
    tab.click("Approve this plan")
    team.save_joists([48, 120, 192])
    expect becomes_true(5s, () => tab.has_text(css("hgroup"), "Revision 5"))
    tab.click("Approve anyway")
    expect tab.has_text(css("body"), "has changed since") and not team.is_approved()
  })
}

test "a framer who comes back as the homeowner sees the saved plan, and not their old draft"
    with scenarios, test_tabs {
  play(() => {
    team = new_team()
    team.draw()
    tab = team.open(team.framer)
    tab.click(css("button", text: `48"`))
    tab.click("Doubled")
    expect tab.is_visible("Unsaved draft")

    // This screen misses the moment when they're off the deck.
    tab.set_network(:offline)
    team.leave(team.framer)
    team.leave(team.homeowner)
    team.seat(team.framer, :homeowner)
    tab.set_network(:ok)
    expect becomes_true(1m, () => tab.is_visible("Approve this plan"))
    expect not tab.is_visible("Unsaved draft")
  })
}

test "an Approve that's held up doesn't bring back an approval that has been taken back"
    with scenarios, test_tabs {
  play(() => {
    team = new_team()
    team.draw()
    tab = team.open(team.homeowner)
    tab.set_network(:late_request(20s))
    tab.click("Approve this plan")

    // The homeowner gives up on that screen, and decides on another.
    team.approve()
    team.withdraw()
    wait(1m)
    expect not team.is_approved()
    expect tab.has_text(css("body"), "has changed since")
  })
}
