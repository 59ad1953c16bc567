// The lengths under "How to cut each board", which someone saws by.
import test_tabs { BrowserTab, css }
import server/scenarios
import ../../share/lengths { Feet, foot, inch }
import ../../share/plan { Boards, Stock, joint_at }
import ../decks { Details }
import ../main { play }
import ../team { Team, new_team }

// It's 4' deep, with joists every 16". Odd rows have a joint at 192", and even ones at 96".
fn team_with(width: Size, stock: Stock) -> Team {
  team = new_team()
  team.change_details(Details { ..team.deck().details, width: Feet { length: width } })
  team.save_joists(List.filled_by(12, i => 16 * (i + 1)))
  joints = List.filled_by(9, i => joint_at(i + 1, if i % 2 == 0 { 192 } else { 96 }))
  team.save_boards(Boards { stock, joints })
  team
}

fn open_cuts(team: Team) -> BrowserTab { team.finisher.open_tab("/decks/{team.id}?tab=cuts") }

// Each is a width in pixels, and whether it's paper.
const pages: List<(Int, Bool)> = [(360, false), (390, false), (1280, false), (720, true)]

fn lay_out(tab: BrowserTab, page: (Int, Bool)) {
  tab.resize(page.0, 800)
  tab.set_printing(page.1)
}

test "a short piece's length is given whole, on a phone, a desktop and paper"
    with scenarios, test_tabs {
  (width, stock, short): (Size, Stock, Text) = each(
    (16 * foot + 21 * inch / 2, [8 * foot, 12 * foot, 16 * foot], `10½"`),
    (17 * foot + 10 * inch, [8 * foot, 12 * foot, 16 * foot, 24 * foot], `1' 10"`),
  )
  play(() => {
    tab = open_cuts(team_with(width, stock))
    for page in pages {
      lay_out(tab, page)
      expect not tab.overflows_horizontally(css("html, .batches *"))

      // The five odd rows each end in one.
      diagrams = tab.texts(css(".batches li"))
      for row in [1, 3, 5, 7, 9] {
        expect diagrams.any(it => it.contains("{row}B") and it.contains(short))
      }
    }
  })
}
