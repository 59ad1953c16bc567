// The finisher's screen.
import test_tabs { becomes_true, css }
import server/scenarios
import ../../share/lengths { foot, show }
import ../../share/plan { Boards, Stock, joint_at }
import ../main { play }
import ../team { details, new_team, porch_team }
import ./controls { add_joint }

test "a row's pieces always add up to the width, as joints come and go" with scenarios, test_tabs {
  play(() => {
    team = new_team()
    tab = team.open(team.finisher)
    tab.click("Next row")
    expect tab.texts(css(".row-sum")) == ["One piece of 20'"]
    add_joint(tab, "16'")
    add_joint(tab, "50 1/4")
    expect tab.texts(css(".row-sum")) == [`4' 2¼" + 11' 9¾" + 4' = 20'`]
    expect tab.texts(css(".measure")) == [`4' 2¼"`, `11' 9¾"`, "4'"]
    add_joint(tab, "190")
    expect tab.is_visible(`Row 2 would have a piece under 6" long.`)
    tab.click(`Remove the joint at 50¼"`)
    expect tab.texts(css(".row-sum")) == ["16' + 4' = 20'"]
    tab.click("Save")
    expect team.deck().plan.boards.joints == [joint_at(2, 192)]
  })
}

test "the finisher chooses the boards, and longer ones clear the marks" with scenarios, test_tabs {
  play(() => {
    team = new_team()
    tab = team.open(team.finisher)
    tab.type("Wood", "redwood")
    tab.type("Width", "narrow")
    tab.type("Gap", "loose")
    expect tab.is_visible("13 pieces are over 16' long")
    for length in ["20'", "8'", "12'", "16'", "20'"] {
      tab.click(css(".chips button", text: length))
    }

    expect tab.has_text(css("body"), "Keep at least one length.")
      and tab.is_visible("Every piece fits a board")
    tab.click("Save")
    expect team.deck().plan.boards
      == Boards { wood: :redwood, width: :narrow, gap: :loose, stock: [20 * foot] }
  })
}

test "an unusual length that's been saved is shown, and can be taken away"
    with scenarios, test_tabs {
  play(() => {
    team = new_team()
    team.save_boards(Boards { stock: [8 * foot, 22 * foot] })
    tab = team.open(team.finisher)
    tab.click(css(".chips button", text: "22'"))
    expect tab.is_visible("9 pieces are over 8' long")
  })
}

test "the lengths that are shown as available are the ones that are saved" (stock: Stock)
    with scenarios, test_tabs {
  play(() => {
    team = new_team()
    team.save_boards(Boards { stock })
    shown =
      team.open(team.finisher).texts(css("[aria-label='Lengths available'] [aria-pressed=true]"))
    expect Set.of(shown) == Set.of(stock.map(length => show(length)))
  })
}

test "when the framer moves a joist, the finisher moves its joints after it"
    with scenarios, test_tabs {
  play(() => {
    team = new_team()
    team.draw()
    tab = team.open(team.finisher)
    team.save_joists([50, 192])
    expect becomes_true(5s, () => tab.is_visible("5 joints hang in the air"))
    tab.click("Move hanging joints onto joists")
    tab.click("Save")
    expect team.deck().plan.boards.joints[0] == joint_at(1, 50)
      and tab.is_visible("Awaiting approval")
  })
}

test "a draft loses only what's off the deck when the builder shrinks it"
    with scenarios, test_tabs {
  play(() => {
    team = new_team()
    tab = team.open(team.finisher)
    add_joint(tab, "4'")
    add_joint(tab, "16'")
    team.change_details(details("Alder", 12, 4))
    expect becomes_true(5s, () => tab.is_visible("4' + 8' = 12'"))
    tab.click("Save")
    expect team.deck().plan.boards.joints == [joint_at(1, 48)]
  })
}

test "a draft that's all off the deck has ended, and doesn't hide a later save"
    with scenarios, test_tabs {
  play(() => {
    team = new_team()
    tab = team.open(team.finisher)
    add_joint(tab, "16'")
    team.change_details(details("Alder", 12, 4))
    expect becomes_true(5s, () => not tab.is_visible("Unsaved draft"))
    team.save_joints([(1, 48)])
    expect becomes_true(5s, () => tab.is_visible("4' + 8' = 12'"))
  })
}

test "each person is offered only their own tools" with scenarios, test_tabs {
  play(() => {
    team = new_team()
    offered = [copy team.framer, copy team.finisher, copy team.homeowner, copy team.builder].map(
      person => {
        tab = team.open(person)
        (tab.is_visible("Space joists evenly"), tab.is_visible("Next row"), tab.is_visible("Save"))
      }
    )

    expect offered
      == [(true, false, true), (false, true, true), (false, false, false), (false, false, false)]
  })
}

test "a pattern needs joists, and then makes the plan ready" with scenarios, test_tabs {
  play(() => {
    team = new_team()
    tab = team.open(team.finisher)
    tab.click("Stepped")
    expect tab.has_text(css("body"), "It needs more joists, or longer boards.")
    team.save_joists([48, 96, 144, 192])
    expect becomes_true(5s, () => tab.count(css(".joist")) == 4)
    tab.click("Stepped")
    expect tab.texts(css(".row-sum")) == ["4' + 16' = 20'"]
    tab.click("Save")
    expect tab.is_visible("Awaiting approval") and team.deck().plan.boards.joints.size == 9
  })
}

test "a pattern takes every joint out if one board crosses the deck" with scenarios, test_tabs {
  play(() => {
    team = porch_team()
    team.save_joints([(1, 49)])
    tab = team.open(team.finisher)
    tab.click("Stepped")
    expect tab.is_visible("One board crosses the deck, so no row needs a joint.")
    tab.click("Save")
    expect team.deck().plan.boards.joints.is_empty()
  })
}
