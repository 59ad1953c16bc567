import ../../share/prices { cedar, porch_prices }

fn tidy(others: PriceList, listings: [Listing]) -> PriceList {
  boards = Map.of(listings.filter(it => not it.is_blank()), it => (it.kind, it)).values()
  PriceList { ..others, boards: boards.sorted_by(it => it.kind.rank()) }
}

test "a list that's put in the form comes out the same" (
  others: PriceList,
  listings: List<Listing>,
) {
  prices = tidy(others, listings)
  expect PriceForm(prices).prices() == prices
}

// One kind of board, as each of two lists has it.
data Pair { mine: Listing, their_price: Price?, their_count: OnHand }

test "a copy has the other list's prices and this one's counts" (
  mine: PriceList,
  theirs: PriceList,
  drawn: List<Pair>,
) {
  pairs = Map.of(drawn, it => (it.mine.kind, it)).values()
  their_boards =
    pairs.map(it => Listing { kind: it.mine.kind, price: it.their_price, on_hand: it.their_count })
  var form = PriceForm(tidy(mine, pairs.map(it => it.mine)))
  form.copy_from(tidy(theirs, their_boards))
  expect form.prices()
    == tidy(theirs, pairs.map(it => Listing { ..it.mine, price: it.their_price }))
}

test "a copy replaces a bad price, and leaves a bad count to be corrected" {
  kind = cedar(8, none).kind
  var form = PriceForm(PriceList {})
  for entry in [Entry.board_price(kind), :on_hand(kind), :tax] { form.enter(entry, "lots") }
  form.copy_from(porch_prices())
  expect form.bad_entries() == [:on_hand(kind)] and form.text_at(:on_hand(kind)) == "lots"
}

test "each value goes as far as its limit, and no further" {
  kind = cedar(8, none).kind
  (entry, good, bad) = each(
    (Entry.board_price(kind), "$9,999.99", "$10,000"),
    (Entry.on_hand(kind), "9,999", "10000"),
    (Entry.joist_foot, "0", "$-1"),
    (Entry.box, " $ 18.5 ", "$18.505"),
    (Entry.box, "", "$"),
    (Entry.box_size, "1", "0"),
    (Entry.box_size, "10000", "10001"),
    (Entry.box_size, "350", ""),
    (Entry.spares, "25", "26%"),
    (Entry.spares, "2 %", "2.5"),
    (Entry.tax, "25%", "25.001"),
    (Entry.tax, "8.875", "8.8755"),
  )
  var form = PriceForm(porch_prices())
  form.enter(entry, bad)
  expect form.prices() is none and form.bad_entries() == [entry]
  form.enter(entry, good)
  expect form.prices() is not none and form.bad_entries().is_empty()
}

test "a board whose price and count are cleared leaves the list" {
  var form = PriceForm(porch_prices())
  form.enter(:board_price(cedar(12, none).kind), "")
  expect form.prices() == PriceList { ..porch_prices(), boards: [cedar(12, none, 4)] }
  form.enter(:on_hand(cedar(12, none).kind), "")
  expect form.prices() == PriceList { ..porch_prices(), boards: [] }
}
