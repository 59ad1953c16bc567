// The lengths under "How to cut each board", which someone saws by.
import test_tabs { BrowserTab, css }
import server/scenarios
import ../../share/cutting
import ../../share/lengths { Feet, foot, inch, show }
import ../../share/plan {
  Boards, Joint, Side, Stock, StockLength, joint_at, joists_every, longest_side, shortest_piece,
}
import ../decks { Details }
import ../main { play }
import ../team { Team, new_team }

// It's 4' deep, with joists every 16". Odd rows have a joint at 192", and even ones at 96".
fn team_with(width: Size, stock: Stock) -> Team {
  team = new_team()
  team.change_details(Details { ..team.deck().details, width: Feet { length: width } })
  team.save_joists(joists_every(16, 12))
  joints = List.filled_by(9, i => joint_at(i + 1, if i % 2 == 0 { 192 } else { 96 }))
  team.save_boards(Boards { stock, joints })
  team
}

// Each is a width in pixels, and whether it's paper.
const pages: List<(Int, Bool)> = [(360, false), (390, false), (1280, false), (720, true)]

fn lay_out(tab: BrowserTab, page: (Int, Bool)) {
  tab.resize(page.0, 800)
  tab.set_printing(page.1)
}

test "a short piece's length is given whole, on a phone, a desktop and paper"
    with scenarios, test_tabs {
  (width, stock, short): (Size, Stock, Text) = each(
    (16 * foot + 21 * inch / 2, [8 * foot, 12 * foot, 16 * foot], `10½"`),
    (17 * foot + 10 * inch, [8 * foot, 12 * foot, 16 * foot, 24 * foot], `1' 10"`),
  )
  play(() => {
    team = team_with(width, stock)
    tab = team.open_cuts(team.finisher)
    for page in pages {
      lay_out(tab, page)
      expect not tab.overflows_horizontally(css("html, .batches *"))

      // The five odd rows each end in one.
      diagrams = tab.texts(css(".batches li"))
      for row in [1, 3, 5, 7, 9] {
        expect diagrams.any(it => it.contains("{row}B") and it.contains(short))
      }
    }
  })
}

type PieceLength = Int where shortest_piece <= it <= 6 * foot
type PieceLengths = List<PieceLength> where it.size <= 6

// Each row has these pieces, and then one of 4' or more. A 24' board makes the scale its smallest.
fn expect_whole_lengths(lengths: PieceLengths, last: Side, board: StockLength) {
  places = List.filled_by(lengths.size, i => lengths[..i + 1].sum())
  width = min(lengths.sum() + last, longest_side)
  play(() => {
    team = new_team()
    team.change_details(Details { ..team.deck().details, width: Feet { length: width } })
    joints = List.filled_by(9, i => i + 1).flat_map(row => places.map(at => Joint { row, at }))
    stock: Stock = if board == 24 * foot { [board] } else { [board, 24 * foot] }
    team.save_boards(Boards { stock, joints })
    batches = cutting.order_of(team.deck().plan).batches()
    tab = team.open_cuts(team.finisher)
    for page in pages {
      lay_out(tab, page)
      expect not tab.overflows_horizontally(css("html, .batches *, .cut-list :is(th, td, td *)"))
      for i, batch in batches {
        shown = tab.texts(css(".batches li:nth-child({i + 1}) :not(:has(*))"))
        for length in batch.cut_lengths {
          expect shown.count(it => it == show(length))
            >= batch.cut_lengths.count(it => it == length)
        }
      }
    }
  })
}

test "each diagram gives all of its pieces' lengths, and nothing on the cut list is cut off" (
  lengths: PieceLengths,
  last: Side,
  board: StockLength,
) with scenarios, test_tabs {
  set_time_limit(2m)
  expect_whole_lengths(lengths, last, board)
}

test "that holds for the shortest pieces, and the lengths that take longest to write"
    with scenarios, test_tabs {
  set_time_limit(2m)
  expect_whole_lengths([96, 96, 96, 175, 383, 1151], each(24 * foot - 1, 49 * foot + 10), 6 * foot)
}

test "that holds for a row's total of 18' 11 11/16\"" with scenarios, test_tabs {
  expect_whole_lengths([497, 1045, 100], 2001, 6 * foot)
}
