// The framer's screen, and how a draft behaves.
import test_tabs { becomes_true, css, wait }
import server/scenarios
import ../../share/plan { Joist, plan_of, porch }
import ../main { play }
import ../team { new_team, porch_team }
import ./controls { add_joist, joists_listed, space_joists }

test "the framer spaces, adds, moves, doubles and removes joists, and then saves"
    with scenarios, test_tabs {
  play(() => {
    team = new_team(width_feet: 8)
    tab = team.open(team.framer)
    space_joists(tab, "24")
    expect joists_listed(tab) == `24" 48" 72"`

    add_joist(tab, "5'")
    tab.type("Position", "36 1/2")
    tab.click("Move")
    tab.click("Doubled")
    tab.click(css("button", text: `72"`))
    tab.click("Remove joist")
    expect joists_listed(tab) == `24" 36½" ×2 48"`
    expect tab.is_visible("Unsaved draft") and team.deck().plan.frame.joists.is_empty()

    tab.click("Save")
    expect team.deck().plan.frame.joists
      == [Joist { at: 384 }, Joist { at: 584, is_doubled: true }, Joist { at: 768 }]
    expect tab.is_disabled("Save") and not tab.is_visible("Unsaved draft")
  })
}

test "a joist that doesn't fit is refused, with the reason" with scenarios, test_tabs {
  play(() => {
    team = new_team()
    team.save_joists([48, 50])
    tab = team.open(team.framer)
    for (typed, reason) in [
      ("47", "would overlap"), ("300", "inside the rim"), ("900", "off the deck"),
      ("soon", "a length"),
    ] {
      add_joist(tab, typed)
      expect tab.has_text(css("aside"), reason)
    }

    tab.click(css("button", text: `48"`))
    tab.click("Doubled")
    expect not tab.is_checked("Doubled") and tab.is_disabled("Save")
  })
}

test "a draft can be undone, redone and discarded, and isn't left by accident"
    with scenarios, test_tabs {
  play(() => {
    team = new_team()
    tab = team.open(team.framer)
    add_joist(tab, "48")
    add_joist(tab, "96")
    tab.click("Undo")
    expect joists_listed(tab) == `48"`
    tab.press("ctrl+shift+z")
    tab.click("People")
    tab.click("Plan")
    tab.click("Boards over Joists")
    expect joists_listed(tab) == `48" 96"`
    tab.click("Discard")
    expect joists_listed(tab) == ""
    tab.click("Undo")
    expect joists_listed(tab) == `48" 96"`
  })
}

test "the keys for Undo and Save work on the Plan tab alone" with scenarios, test_tabs {
  play(() => {
    team = porch_team()
    tab = team.open(team.framer)
    add_joist(tab, "40")
    add_joist(tab, "56")
    tab.press("ctrl+z")
    drafted = `16" 32" 40" 48" 64" 80" 96" 112" 128"`
    expect joists_listed(tab) == drafted

    tab.click("Cut list")
    tab.press("ctrl+z")
    tab.press("ctrl+s")
    tab.click("Plan")
    expect joists_listed(tab) == drafted and tab.is_visible("Unsaved draft")
    expect team.deck().plan == porch()

    tab.press("ctrl+s")
    expect team.deck().plan.frame
      == plan_of(12, 8, joists: [16, 32, 40, 48, 64, 80, 96, 112, 128]).frame
    expect tab.texts(css(".total strong")) == ["$490.89"]
  })
}

test "the finisher's work shows under the framer's draft, and isn't undone by it"
    with scenarios, test_tabs {
  play(() => {
    team = new_team()
    tab = team.open(team.framer)
    add_joist(tab, "48")
    team.save_joints([(1, 100)])
    expect becomes_true(5s, () => tab.is_visible("1 joint hangs in the air"))
    tab.click("Add joists under hanging joints")
    tab.click("Save")
    expect team.deck().plan == plan_of(20, 4, joists: [48, 100], joints: [(1, 100)])
  })
}

test "the framer is told when a hanging joint has no room for a joist" with scenarios, test_tabs {
  play(() => {
    team = porch_team()
    team.save_joints([(1, 49)])
    tab = team.open(team.framer)
    tab.click("Add joists under hanging joints")
    expect tab.is_visible(
      "Some joints are too close to a joist to add another. Move or double that one."
    )
    expect tab.is_disabled("Save") and not tab.is_visible("Unsaved draft")
  })
}

test "the framer chooses between a draft and what they saved on another screen"
    with scenarios, test_tabs {
  keeps_mine = each(true, false)
  play(() => {
    team = new_team()
    tab = team.open(team.framer)
    add_joist(tab, "48")
    team.save_joists([60])
    expect becomes_true(5s, () => tab.is_disabled("Save"))
    tab.click(if keeps_mine { "Keep mine" } else { "Use that one" })
    add_joist(tab, "96")
    tab.click("Save")
    expect team.deck().plan == plan_of(20, 4, joists: [if keeps_mine { 48 } else { 60 }, 96])
  })
}

test "work that goes on during a slow or lost save is kept" with scenarios, test_tabs {
  play(() => {
    team = new_team()
    tab = team.open(team.framer)
    add_joist(tab, "48")
    tab.set_network(each(:late_request(5s), :lost_reply(1)))
    tab.click("Save")
    add_joist(tab, "96")
    tab.set_network(:ok)
    wait(20s)
    expect team.deck().plan == plan_of(20, 4, joists: [48]) and joists_listed(tab) == `48" 96"`
    tab.click("Save")
    expect team.deck().plan == plan_of(20, 4, joists: [48, 96])
  })
}

test "the framer is asked before a save cancels the approval" with scenarios, test_tabs {
  play(() => {
    team = new_team()
    team.draw()
    team.approve()
    (tab, homeowner) = (team.open(team.framer), team.open(team.homeowner))
    add_joist(tab, "60")
    tab.click("Save")
    tab.click("Don't save")
    expect team.is_approved()
    tab.click("Save")
    tab.click("Save anyway")
    expect not team.is_approved()
    expect becomes_true(5s, () => homeowner.is_visible("Ready for your approval"))
  })
}

test "the framer's Save anyway cancels whichever approval stands" with scenarios, test_tabs {
  play(() => {
    team = porch_team()
    team.approve()
    tab = team.open(team.framer)
    space_joists(tab, "12")
    tab.click("Save")
    expect tab.is_visible("Hana has approved this plan, and will have to approve it again.")
    team.withdraw()
    team.approve()
    wait(5s)
    tab.click("Save anyway")
    expect team.deck().plan.frame.joists.size == 11 and not team.is_approved()
    expect tab.texts(css(".total strong")) == ["$512.54"]
  })
}

test "a save that can't get through leaves the draft to be saved later" with scenarios, test_tabs {
  play(() => {
    team = new_team()
    tab = team.open(team.framer)
    add_joist(tab, "48")
    tab.set_network(:offline)
    tab.click("Save")
    wait(1m)
    expect tab.is_visible("Unsaved draft") and not tab.is_visible("Saved.")
    tab.set_network(:ok)
    wait(1m)
    tab.click("Save")
    expect team.deck().plan == plan_of(20, 4, joists: [48])
  })
}

test "a joist that's taken out during a slow save doesn't come back" with scenarios, test_tabs {
  play(() => {
    team = new_team()
    tab = team.open(team.framer)
    add_joist(tab, "48")
    tab.set_network(:late_request(5s))
    tab.click("Save")
    tab.click("Remove joist")
    wait(20s)
    expect joists_listed(tab) == "" and tab.is_visible("Unsaved draft")
  })
}

test "a draft that's been saved from another screen doesn't come back" with scenarios, test_tabs {
  play(() => {
    team = new_team()
    tab = team.open(team.framer)
    add_joist(tab, "48")
    team.save_joists([48])
    expect becomes_true(5s, () => not tab.is_visible("Unsaved draft"))
    team.save_joists([60])
    wait(5s)
    expect joists_listed(tab) == `60"` and not tab.is_visible("Unsaved draft")
  })
}
