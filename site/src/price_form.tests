import ../../share/prices { cedar, porch_prices }

test "a list that's put in the form comes out the same" (
  others: PriceList,
  listings: List<Listing>,
) {
  boards = Map.of(listings.filter(it => not it.is_blank()), it => (it.kind, it)).values()
  prices = PriceList { ..others, boards: boards.sorted_by(it => it.kind.rank()) }
  expect PriceForm(prices).prices() == prices
}

test "each value goes as far as its limit, and no further" {
  kind = cedar(8, none).kind
  (entry, good, bad) = each(
    (Entry.board_price(kind), "$9,999.99", "$10,000"),
    (Entry.on_hand(kind), "9,999", "10000"),
    (Entry.joist_foot, "0", "$-1"),
    (Entry.box, " $ 18.5 ", "$18.505"),
    (Entry.box, "", "$"),
    (Entry.box_size, "1", "0"),
    (Entry.box_size, "10000", "10001"),
    (Entry.box_size, "350", ""),
    (Entry.spares, "25", "26%"),
    (Entry.spares, "2 %", "2.5"),
    (Entry.tax, "25%", "25.001"),
    (Entry.tax, "8.875", "8.8755"),
  )
  var form = PriceForm(porch_prices())
  form.enter(entry, bad)
  expect form.prices() is none and form.bad_entries() == [entry]
  form.enter(entry, good)
  expect form.prices() is not none and form.bad_entries().is_empty()
}

test "a board whose price and count are cleared leaves the list" {
  var form = PriceForm(porch_prices())
  form.enter(:board_price(cedar(12, none).kind), "")
  expect form.prices() == PriceList { ..porch_prices(), boards: [cedar(12, none, 4)] }
  form.enter(:on_hand(cedar(12, none).kind), "")
  expect form.prices() == PriceList { ..porch_prices(), boards: [] }
}
