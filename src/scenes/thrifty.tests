// The Thrifty pattern, on the finisher's screen.
import test_tabs { css }
import server/scenarios
import ../../share/lengths { foot }
import ../../share/plan { Boards, joint_at, joists_every }
import ../../share/prices { PriceList, cedar, porch_prices }
import ../main { play }
import ../team { new_team }

test "Thrifty is a draft with a lower total, which can be undone or approved"
    with scenarios, test_tabs {
  set_time_limit(2m)
  play(() => {
    team = new_team(24, 12)
    team.save_joists(joists_every(16, 17))
    team.save_boards(Boards { stock: [16 * foot] })
    team.save_prices(PriceList {
      ..porch_prices(),
      boards: [cedar(12, 18_50, 4), cedar(16, 30_00)],
    })

    // With their spares, these are 58, 51 and 46 boards. The screws take 3, 4 and 4 boxes.
    tab = team.open(team.finisher)
    for (button, total) in [
      ("Alternating", "$2,299.20"),
      ("Stepped", "$2,107.58"),
      ("Thrifty", "$1,945.21"),
      ("Undo", "$2,107.58"),
      ("Redo", "$1,945.21"),
    ] {
      tab.click(button)
      expect tab.texts(css(".total strong")) == [total]
    }

    expect team.deck().plan.boards.joints.is_empty()
    tab.click("Save")
    team.open(team.homeowner).click("Approve this plan")
    expect team.deck().approved_total == 1_945_21
  })
}

test "Thrifty mixes two lengths of board, where that's cheapest" with scenarios, test_tabs {
  set_time_limit(2m)
  play(() => {
    team = new_team()
    team.save_joists(joists_every(16, 14))
    team.save_prices(PriceList {
      ..porch_prices(),
      boards: [cedar(8, 12_00), cedar(12, 18_50, 4), cedar(16, 30_00)],
    })

    tab = team.open(team.finisher)
    for (button, total) in [
      ("Alternating", "$528.79"), ("Stepped", "$540.70"), ("Thrifty", "$466.01"),
    ] {
      tab.click(button)
      expect tab.texts(css(".total strong")) == [total]
    }

    tab.click("Save")
    expect team.deck().plan.boards.joints
      == List.filled_by(9, i => joint_at(i + 1, if i % 2 == 0 { 144 } else { 96 }))
    tab.click("Cut list")
    expect tab.texts(css(".purchase-table td:is(:nth-child(2), :nth-child(3))"))[..4]
      == ["8'", "9", "12'", "7"]
  })
}
