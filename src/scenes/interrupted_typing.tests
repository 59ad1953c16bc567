// A price goes to the board that it was being typed for, whatever anyone else saves meanwhile.
import test_tabs { css, wait }
import server/scenarios
import ../../share/lengths { foot, show }
import ../../share/plan { BoardWidth, Boards, StockLength, Wood }
import ../../share/prices { PriceList, cedar, porch_prices }
import ../main { play }
import ../team { Team, porch_team }

// Only the plan gives an odd length a row on the Prices tab, so these move the other rows too.
type Feet = Int where it == 7 or it == 11 or it == 12 or it == 22
type Lengths = List<Feet> where 1 <= it.size <= 2

type Save = boards(Wood, BoardWidth, Lengths) | joists | name | new_framer

fn Team.make(self, save: Save) {
  match save {
    :boards(wood, width, lengths) => {
      stock: List<StockLength> = Set.of(lengths.sorted()).map(feet => feet * foot)
      @save_boards(Boards { wood, width, stock })
    }
    :joists => @save_joists([48, 96])
    :name => @rename("Porch")
    :new_framer => {
      @remove(:framer)
      @seat(@framer, :framer)
    }
  }
}

// One of `saves` reaches Bea's screen before each of her keys, so the first comes when she has only
// put her cursor in the field.
fn expect_typing_to_stay(feet: Feet, is_count: Bool, saves: [Save?]) {
  play(() => {
    team = porch_team()
    team.save_prices(PriceList { ..porch_prices(), boards: [] })
    team.make(:boards(:cedar, :standard, [feet]))
    tab = team.open_prices(team.builder)
    field: Text = if is_count { "{feet}' cedar on hand" } else { "Price of {feet}' cedar" }
    tab.press_in(field, "ctrl+a")
    for i, key in ["1", "9", "enter"] {
      if saves[i] is some(save) { team.make(save) }
      wait(5s)
      tab.press(key)
    }

    typed = if is_count { cedar(feet, none, 19) } else { cedar(feet, 19_00) }
    expect team.deck().prices == PriceList { ..porch_prices(), boards: [typed] }

    Boards { wood, width, .. } = team.deck().plan.boards
    if (wood, width) == (:cedar, :standard) {
      expect not tab.has_text(css("body"), "The plan uses")
    } else {
      expect tab.is_visible("The plan uses {show(width.face)} {wood.label.lower_ascii()}.")
    }
  })
}

test "what's typed for a board is saved for that board alone" (
  feet: Feet,
  is_count: Bool,
  first: Save?,
  second: Save?,
  third: Save?,
) with scenarios, test_tabs {
  set_time_limit(2m)
  expect_typing_to_stay(feet, is_count, [first, second, third])
}

test "an odd length keeps its row, and the cursor, when the plan stops using it"
    with scenarios, test_tabs {
  expect_typing_to_stay(22, false, [some(:boards(:cedar, :standard, [7, 12])), none, none])
}
