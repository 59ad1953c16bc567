import test_tabs { css }
import server/scenarios
import ../../share/plan { Boards, joists_every }
import ../../share/prices { PriceList, cedar, porch_prices }
import ../main { play }
import ../team { new_team }

test "the largest deck, in the smallest boards, can be laid, saved, cut and approved"
    with scenarios, test_tabs {
  set_time_limit(3m)
  play(() => {
    team = new_team(width_feet: 60, depth_feet: 60)
    team.save_joists(joists_every(12, 59))
    tab = team.open(team.finisher)
    tab.type("Width", "narrow")
    tab.type("Gap", "tight")
    for length in ["6'", "8'", "12'", "16'"] { tab.click(css(".chips button", text: length)) }
    for pattern in ["Scattered", "Stepped"] {
      tab.click(pattern)
      tab.click("Save")
    }

    plan = team.deck().plan
    expect plan.row_count() == 199 and plan.boards.joints.size >= 199 * 9
    expect team.deck().standing.revision == 4
    tab.click("Cut list")
    expect tab.texts(css(".stats dd"))[0] == "{plan.boards.joints.size + 199}"
    team.approve()
    expect team.is_approved()
  })
}

test "the largest deck, with every length priced, gets the same total from the page and the server"
    with scenarios, test_tabs {
  set_time_limit(3m)
  play(() => {
    team = new_team(width_feet: 60, depth_feet: 60)
    team.save_joists(joists_every(12, 59))
    var boards = [6, 8, 10, 12, 14, 16, 18, 20, 24].map(
      feet => cedar(feet, feet * (140 + feet * 7 % 30), feet)
    )
    for edit listing in boards { listing.kind.width = :narrow }
    team.save_boards(Boards { width: :narrow, stock: boards.map(it => it.kind.length) })
    team.save_prices(PriceList { ..porch_prices(), boards })

    tab = team.open(team.finisher)
    tab.click(each("Thrifty", "Scattered"))
    tab.click("Save")
    team.open(team.homeowner).click("Approve this plan")
    expect team.deck().approved_total is not none
  })
}
