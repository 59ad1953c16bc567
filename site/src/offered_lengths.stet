// Which lengths of board the screens offer. The server takes others besides the usual ones, and
// none that's in use may be hidden.
import ../../share/lengths { foot }
import ../../share/plan { BoardWidth, StockLength, Wood }
import ../../src/decks { ShownDeck }
import ./price_form { PriceForm }

const usual_lengths: List<StockLength> = [6, 8, 10, 12, 14, 16, 18, 20, 24].map(feet => feet * foot)

// Each comes once, and the shortest first.
pub fn usual_lengths_and(others: [StockLength]) -> Set<StockLength> {
  Set.of((usual_lengths + others).sorted())
}

// The rows of the Prices tab, for one wood and width. Besides the usual lengths, it has any that's
// available, and any that the saved or the typed list has. One that stops being available keeps its
// row while the tab is open, since the cursor may be in it.
pub helper lengths_to_price(deck: ShownDeck, typed: PriceForm, wood: Wood, width: BoardWidth) {
  var once_available = List<StockLength>()
  live available = deck.plan.boards.stock

  live listed = (deck.prices.boards.map(it => it.kind) + typed.kinds())
    .filter(kind => kind.wood == wood and kind.width == width)
    .map(kind => kind.length)

  pub live all = usual_lengths_and(@available + @once_available + @listed)

  task remember_available {
    restart on @available

    @once_available += @available.filter(length => not @once_available.has(length))
  }
}
