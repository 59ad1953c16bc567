// What to buy for a plan, and what that comes to. The page shows it, and the server holds an
// approval to it.
import ./checks
import ./cutting
import ./cutting { Order, Recipe }
import ./lengths { foot }
import ./packing
import ./plan { Plan, Side, StockLength }
import ./prices { PriceList }
import ./yard { Bundle, priced_yard }

// How many boards of one length are wanted, and how many there already are.
pub data Need { length: Int, cut: Int, spares: Int, on_hand: Int }

pub type Item = boards(Need) | joists(length: Int) | screws(wanted: Int)

// `price` is for each board, joist or box.
pub data Line { item: Item, count: Int, price: Int? }

pub data Bill { sum: Int, tax: Int, total: Int }
pub data Quote { order: Order, lines: List<Line>, bill: Bill? }

pub fn Line.amount(self) -> Int? { @count * (try @price) }

pub fn total_of(plan: Plan, prices: PriceList) -> Int? {
  claim result == quote_of(plan, prices).bill?.total

  if has_total(plan, prices) { quote_of(plan, prices).bill?.total } else { none }
}

// Whether an approval at this amount, or at none, would stand with these prices.
pub fn is_covered(plan: Plan, prices: PriceList, approved_total: Int?) -> Bool {
  most = approved_total else return true
  total_of(plan, prices) is some(total) and total <= most
}

pub fn quote_of(plan: Plan, prices: PriceList) -> Quote {
  plain = cutting.order_of(plan)
  if not has_total(plan, prices) {
    return Quote { lines: lines_for(plan, prices, plain), order: plain, bill: none }
  }

  sought = cutting.order_following(plan, cheapest_recipes(plan, prices, plain))
  order = if total_for(plan, prices, sought) < total_for(plan, prices, plain) {
    sought
  } else {
    plain
  }

  lines = lines_for(plan, prices, order)
  Quote { bill: bill_for(lines, prices), order, lines }
}

fn cheapest_recipes(plan: Plan, prices: PriceList, plain: Order) -> List<Recipe> {
  yard = priced_yard(plan.boards, prices)
  bundles = plain.batches().map(batch => Bundle(batch.cut_lengths, batch.boards.size))
  yard.recipes(packing.cheapest_bundles(bundles, yard))
}

fn total_for(plan: Plan, prices: PriceList, order: Order) -> Int {
  bill_for(lines_for(plan, prices, order), prices).total
}

pub fn has_total(plan: Plan, prices: PriceList) -> Bool {
  missing_prices(plan, prices).is_empty() and checks.is_ready(plan)
}

pub type Missing = board(StockLength) | joists | screws

// A length that isn't cut needs a price too, since it might have been the cheaper one.
pub fn missing_prices(plan: Plan, prices: PriceList) -> List<Missing> {
  var missing = List<Missing>()
  for length in plan.boards.stock {
    if prices.board_price(plan.boards, length) is none and not missing.has(:board(length)) {
      missing.push(:board(length))
    }
  }

  if prices.joist_foot is none { missing.push(:joists) }
  if prices.box is none { missing.push(:screws) }
  missing
}

fn lines_for(plan: Plan, prices: PriceList, order: Order) -> List<Line> {
  board_lines(plan, prices, order)
    + [joist_line(plan, prices), screw_line(plan, prices, plan.boards.joints.size)]
}

fn board_lines(plan: Plan, prices: PriceList, order: Order) -> List<Line> {
  lots = order.lots()
  all_spares = (order.boards.size * prices.spares).ceil_div(100)
  List.filled_by(lots.size, i => {
    (length, cut) = (lots[i].length, lots[i].count)
    spares = if i == lots.size - 1 { all_spares } else { 0 }
    on_hand = prices.on_hand(plan.boards, length)
    Line {
      item: :boards(Need { length, cut, spares, on_hand }),
      count: max(cut + spares - on_hand, 0),
      price: prices.board_price(plan.boards, length),
    }
  })
}

fn joist_line(plan: Plan, prices: PriceList) -> Line {
  (parts, feet) = joist_parts(plan.outline.depth)
  Line {
    item: :joists(feet * foot),
    count: cutting.joists_to_buy(plan) * parts,
    price: prices.joist_foot.map(price => feet * price),
  }
}

// How many parts each joist is bought in, and how many feet long each of those is.
fn joist_parts(depth: Side) -> (Int, Int) {
  parts = Int(depth).ceil_div(24 * foot)
  (parts, max(2 * Int(depth).ceil_div(parts * 2 * foot), 8))
}

// The joints are counted apart, so that Thrifty can ask what more of them would cost.
pub fn screw_line(plan: Plan, prices: PriceList, joint_count: Size) -> Line {
  crossings = plan.row_count() * (plan.frame.joists.size + 2)
  wanted = 2 * (crossings + joint_count)
  Line { item: :screws(wanted), count: wanted.ceil_div(prices.box_size), price: prices.box }
}

fn bill_for(lines: [Line], prices: PriceList) -> Bill {
  sum = lines.sum(line => line.amount() else panic("a plan that has a total has every price"))
  tax = (sum * prices.tax + 50_000) / 100_000
  Bill { sum, tax, total: sum + tax }
}
