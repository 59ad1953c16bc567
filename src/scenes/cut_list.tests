// The Cut list tab. Each figure here was worked out by hand.
import test_tabs { BrowserTab, css }
import server/scenarios
import ../main { play }
import ../team { new_team, porch_team }

// Each line's item, length and count.
fn purchases(tab: BrowserTab) -> List<Text> { tab.texts(css(".purchase-table td:nth-child(-n+3)")) }

test "the cut list has each row's pieces, and the boards to cut them from"
    with scenarios, test_tabs {
  play(() => {
    team = new_team()
    team.draw()
    tab = team.open_cuts(team.homeowner)

    // Nine 16' pieces take a board each, and the nine 4' ones come three to a board.
    expect tab.texts(css(".stats dd")) == ["18", "12", "192", "6%"]
    expect purchases(tab) == [
      "Deck boards",
      "16'",
      "12",
      "Joists, with both rims",
      "8'",
      "11",
      "Screws, in boxes of 350 216 needed",
      "",
      "1",
    ]
    expect tab.texts(css(".batches strong")) == ["9 × 16'", "3 × 16'"]
    expect tab.texts(css(".batches .board span")) == ["16'", "4'", "4'", "4'"]
    expect tab.texts(css(".batches small"))
      == ["For 1B, 2A, 3B, 4A, 5B, 6A, 7B, 8A, 9B", "For 1A + 2B + 3A, 4B + 5A + 6B, 7A + 8B + 9A"]

    pieces = tab.texts(css(".row-pieces > span"))
    expect pieces[..4] == ["1A 4'", "1B 16'", "2A 16'", "2B 4'"]
    expect pieces[16..] == ["9A 4'", "9B 16'", `Rip to 2½"`]
    expect tab.count(css(".row-table td", text: "20'")) == 9
  })
}

test "the cut list follows a draft, and says what it can't cut" with scenarios, test_tabs {
  play(() => {
    team = new_team()
    team.save_joists([48])
    team.save_joints([(1, 100)])
    tab = team.open(team.framer)
    tab.click(css("button", text: `48"`))
    tab.click("Doubled")
    tab.click("Cut list")
    expect tab.is_visible("This list is short by 8 pieces that no board is long enough for.")
    expect tab.count(css(".row-pieces .danger")) == 8
    expect purchases(tab) == [
      "Deck boards",
      "12'",
      "2",
      "Joists, with both rims",
      "8'",
      "4",
      "Screws, in boxes of 350 56 needed",
      "",
      "1",
    ]
    expect tab.texts(css(".stats dd")) == ["10", "2", "24", "17%"]
  })
}

test "a board's diagram is to scale" with scenarios, test_tabs {
  play(() => {
    team = new_team(width_feet: 6)
    tab = team.open_cuts(team.homeowner)

    // Two 6' pieces and a saw cut need a 16' board, which wastes no less than two 8' ones.
    expect tab.texts(css(".batches strong")) == ["9 × 8'"]
    expect (tab.attribute(css(".board"), "style") else "").contains("50%")
    expect (tab.attribute(css(".board span"), "style") else "").contains("75%")
  })
}

test "each length of board is counted by itself" with scenarios, test_tabs {
  play(() => {
    team = new_team()
    team.save_joints(List.filled_by(9, i => (i + 1, if i < 2 { 48 } else { 96 })))
    tab = team.open_cuts(team.homeowner)

    // Seven rows are 8' and 12', and two are 4' and 16'. The two 4' pieces share a 12' board, since
    // the saw cut keeps them off an 8' one.
    expect purchases(tab)[..9]
      == ["Deck boards", "8'", "7", "Deck boards", "12'", "8", "Deck boards", "16'", "2"]
    expect tab.texts(css(".batches strong")) == ["2 × 16'", "7 × 12'", "1 × 12'", "7 × 8'"]
    expect tab.texts(css(".stats dd")) == ["18", "17", "184", "2%"]
  })
}

test "what to buy has prices, amounts, tax and a total" with scenarios, test_tabs {
  play(() => {
    team = porch_team()
    tab = team.open_cuts(team.homeowner)
    cells = tab.texts(css(".purchase-table td"))
    expect cells[..5]
      == ["Deck boards 17 cut, 2 spares, 4 on hand", "12'", "15", "$18.50", "$277.50"]
    expect cells[5..10] == ["Joists, with both rims", "8'", "10", "$10.00", "$100.00"]
    expect cells[10..] == ["Screws, in boxes of 350 340 needed", "", "1", "$32.99", "$32.99"]
    expect tab.texts(css(".bill dt")) == ["Sum", "Tax at 8.25%", "Total"]
    expect tab.texts(css(".bill dd")) == ["$410.49", "$33.87", "$444.36"]
    expect tab.texts(css(".stats dd")) == ["17", "15", "180", "0%"]
  })
}

test "the framer sees their draft's total" with scenarios, test_tabs {
  play(() => {
    team = porch_team()
    tab = team.open(team.framer)
    tab.click(css("button", text: `48"`))
    tab.click("Doubled")
    expect tab.texts(css(".total")) == ["Total, with tax: $455.18"]
    tab.click("Cut list")
    expect tab.texts(css(".bill dd"))[2] == "$455.18"
  })
}

test "the finisher is told what their draft's total is missing" with scenarios, test_tabs {
  play(() => {
    team = porch_team()
    tab = team.open(team.finisher)
    tab.type("Wood", "ipe")
    missing = "There's no total yet. Missing price: 12' ipe."
    expect tab.is_visible(missing)
    tab.click("Cut list")
    expect tab.is_visible(missing) and tab.count(css(".bill")) == 0

    // The four on hand are cedar.
    expect purchases(tab)[..3] == ["Deck boards 17 cut, 2 spares", "12'", "19"]
  })
}

test "what to buy comes first on a phone, and beside the rows on a wide screen"
    with scenarios, test_tabs {
  play(() => {
    team = porch_team()
    tab = team.open_cuts(team.homeowner)
    targets = [
      css("h2", text: "What to buy"),
      css(".bill dd", text: "$444.36"),
      css("h2", text: "Cuts for each row"),
      css("h2", text: "How to cut each board"),
    ]

    wide = targets.map(it => tab.bounding_box(it))
    expect wide[0].y == wide[2].y and wide[2].x < wide[0].x and wide[3].x == wide[0].x
    tab.resize(390, 800)
    tops = targets.map(it => tab.bounding_box(it).y)
    expect tops[0] < tops[1] < tops[2] < tops[3] and not tab.overflows_horizontally(css("body"))
  })
}
