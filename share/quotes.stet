// What to buy for a plan, and what that comes to. The page shows it, and the server holds an
// approval to it.
import ./checks
import ./cutting
import ./cutting { Order, Recipe }
import ./lengths { foot }
import ./packing
import ./plan { Plan, Side, StockLength, joist_thickness }
import ./prices { PriceList }
import ./yard { Bundle, priced_yard }

// How many boards of one length are wanted, and how many there already are.
pub data Need { length: Int, cut: Int, spares: Int, on_hand: Int }

pub type Item = boards(Need) | joists(length: Int) | screws(wanted: Int)

// `price` is for each board, joist or box.
pub data Line { item: Item, count: Int, price: Int? }

pub data Bill { sum: Int, tax: Int, total: Int }
pub data Quote { order: Order, lines: List<Line>, bill: Bill? }

pub fn Line.amount(self) -> Int? { @count * (try @price) }

pub fn total_of(plan: Plan, prices: PriceList) -> Int? {
  claim is_quoted(result, plan, prices)

  if has_total(plan, prices) { quote_of(plan, prices).bill?.total } else { none }
}

// Whether an approval at this amount, or at none, would stand with these prices.
pub fn is_covered(plan: Plan, prices: PriceList, approved_total: Int?) -> Bool {
  most = approved_total else return true
  total_of(plan, prices) is some(total) and total <= most
}

pub fn quote_of(plan: Plan, prices: PriceList) -> Quote {
  // Every piece is on a board that it fits, and each of those boards is bought or on hand.
  claim cutting.is_sound(result.order, plan)
  claim are_enough(result.lines, result.order, plan, prices)
  claim result.lines == lines_for(plan, prices, result.order)

  claim (result.bill is not none) == has_total(plan, prices)
  claim if result.bill is some(bill) {
    adds_up(bill, result.lines, prices)
      and bill.total <= total_for(plan, prices, cutting.order_of(plan))
  } else {
    result.order == cutting.order_of(plan)
  }

  plain = cutting.order_of(plan)
  if not has_total(plan, prices) {
    return Quote { lines: lines_for(plan, prices, plain), order: plain, bill: none }
  }

  sought = cutting.order_following(plan, cheapest_recipes(plan, prices, plain))
  order = if total_for(plan, prices, sought) < total_for(plan, prices, plain) {
    sought
  } else {
    plain
  }

  lines = lines_for(plan, prices, order)
  Quote { bill: bill_for(lines, prices), order, lines }
}

fn cheapest_recipes(plan: Plan, prices: PriceList, plain: Order) -> List<Recipe> {
  yard = priced_yard(plan.boards, prices)
  bundles = plain.batches().map(batch => Bundle(batch.cut_lengths, batch.boards.size))
  yard.recipes(packing.cheapest_bundles(bundles, yard))
}

fn total_for(plan: Plan, prices: PriceList, order: Order) -> Int {
  bill_for(lines_for(plan, prices, order), prices).total
}

pub fn has_total(plan: Plan, prices: PriceList) -> Bool {
  claim result
    == (checks.is_ready(plan)
      and prices.joist_foot is not none
      and prices.box is not none
      and every length in plan.boards.stock { prices.board_price(plan.boards, length) is not none })

  missing_prices(plan, prices).is_empty() and checks.is_ready(plan)
}

pub type Missing = board(StockLength) | joists | screws

// A length that isn't cut needs a price too, since it might have been the cheaper one.
pub fn missing_prices(plan: Plan, prices: PriceList) -> List<Missing> {
  claim result.is_empty()
    == (prices.joist_foot is not none
      and prices.box is not none
      and every length in plan.boards.stock { prices.board_price(plan.boards, length) is not none })

  var missing = List<Missing>()
  for length in plan.boards.stock {
    if prices.board_price(plan.boards, length) is none and not missing.has(:board(length)) {
      missing.push(:board(length))
    }
  }

  if prices.joist_foot is none { missing.push(:joists) }
  if prices.box is none { missing.push(:screws) }
  missing
}

fn lines_for(plan: Plan, prices: PriceList, order: Order) -> List<Line> {
  claim are_enough(result, order, plan, prices)

  board_lines(plan, prices, order)
    + [joist_line(plan, prices), screw_line(plan, prices, plan.boards.joints.size)]
}

fn board_lines(plan: Plan, prices: PriceList, order: Order) -> List<Line> {
  // It buys those cut, plus spares, less those on hand. The spares are all in the longest length.
  claim every line in result {
    line.item is :boards(need)
      and need.cut == order.boards.count(board => board.length == need.length)
      and need.cut > 0
      and need.on_hand == prices.on_hand(plan.boards, need.length)
      and line.count == max(need.cut + need.spares - need.on_hand, 0)
      and line.price == prices.board_price(plan.boards, need.length)
      and if every board in order.boards { board.length <= need.length } {
        0 <= 100 * need.spares - order.boards.size * prices.spares < 100
      } else {
        need.spares == 0
      }
  }

  claim are_enough(result, order, plan, prices)

  lots = order.lots()
  all_spares = (order.boards.size * prices.spares).ceil_div(100)
  List.filled_by(lots.size, i => {
    (length, cut) = (lots[i].length, lots[i].count)
    spares = if i == lots.size - 1 { all_spares } else { 0 }
    on_hand = prices.on_hand(plan.boards, length)
    Line {
      item: :boards(Need { length, cut, spares, on_hand }),
      count: max(cut + spares - on_hand, 0),
      price: prices.board_price(plan.boards, length),
    }
  })
}

fn joist_line(plan: Plan, prices: PriceList) -> Line {
  (parts, feet) = joist_parts(plan.outline.depth)
  Line {
    item: :joists(feet * foot),
    count: joist_count(plan) * parts,
    price: prices.joist_foot.map(price => feet * price),
  }
}

// It includes the two rims, and a doubled joist counts twice.
fn joist_count(plan: Plan) -> Int {
  claim result == 2 + plan.frame.joists.size + plan.frame.joists.count(joist => joist.is_doubled)

  (plan.frame.joists + plan.outline.rim_joists()).sum(joist => joist.thickness() / joist_thickness)
}

// How many parts each joist is bought in, and how many feet long each of those is.
fn joist_parts(depth: Side) -> (Int, Int) {
  // Together they reach, and neither fewer nor shorter ones would.
  claim 8 <= result.1 <= 24 and result.1 % 2 == 0 and result.0 * result.1 * 192 >= depth
  claim (result.0 - 1) * 24 * 192 < depth
  claim result.1 == 8 or result.0 * (result.1 - 2) * 192 < depth

  parts = Int(depth).ceil_div(24 * foot)
  (parts, max(2 * Int(depth).ceil_div(parts * 2 * foot), 8))
}

// The joints are counted apart, so that Thrifty can ask what more of them would cost.
pub fn screw_line(plan: Plan, prices: PriceList, joint_count: Size) -> Line {
  crossings = plan.row_count() * (plan.frame.joists.size + 2)
  wanted = 2 * (crossings + joint_count)
  Line { item: :screws(wanted), count: wanted.ceil_div(prices.box_size), price: prices.box }
}

fn bill_for(lines: [Line], prices: PriceList) -> Bill {
  claim adds_up(result, lines, prices)

  sum = lines.sum(line => line.amount() else panic("a plan that has a total has every price"))
  tax = (sum * prices.tax + 50_000).floor_div(100_000)
  Bill { sum, tax, total: sum + tax }
}

// This is opaque so that the proofs about approvals don't have to read all of a quote.
spec fn is_quoted(total: Int?, plan: Plan, prices: PriceList) -> Bool {
  opaque

  if quote_of(plan, prices) returns quote { total == quote.bill?.total }
}

spec fn are_enough(lines: [Line], order: Order, plan: Plan, prices: PriceList) -> Bool {
  every board in order.boards {
    any line in lines {
      line.item is :boards(need)
        and need.length == board.length
        and line.count + prices.on_hand(plan.boards, board.length)
          >= order.boards.count(it => it.length == board.length)
    }
  }
}

// The tax is within half a cent of exact, and a tie goes up.
spec fn adds_up(bill: Bill, lines: [Line], prices: PriceList) -> Bool {
  (every line in lines { line.price is not none })
    and bill.sum == lines.sum(line => line.count * (line.price else 0))
    and -50_000 < bill.tax * 100_000 - bill.sum * prices.tax <= 50_000
    and bill.total == bill.sum + bill.tax
}
