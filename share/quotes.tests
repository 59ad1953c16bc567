// Each figure here was worked out by hand.
import ./lengths { inch }
import ./plan { joint_at, porch }
import ./prices { Listing, SparesPercent, cedar, porch_prices }

fn counts(plan: Plan, prices: PriceList = porch_prices()) -> List<Int> {
  quote_of(plan, prices).lines.map(line => line.count)
}

test "Porch buys its boards and spares, less those on hand, and its joists and screws" {
  quote = quote_of(porch(), porch_prices())
  expect quote.lines.map(line => (line.item, line.count, line.amount())) == [
    (:boards(Need { length: 12 * foot, cut: 17, spares: 2, on_hand: 4 }), 15, some(277_50)),
    (:joists(8 * foot), 10, some(100_00)),
    (:screws(340), 1, some(32_99)),
  ]
  expect quote.bill == Bill { sum: 410_49, tax: 33_87, total: 444_36 }
}

test "with plenty on hand it buys no boards" {
  prices = PriceList { ..porch_prices(), boards: [cedar(12, 18_50, 30)] }
  expect counts(porch(), prices) == [0, 10, 1] and total_of(porch(), prices) == 143_96
}

test "half a cent of tax is rounded up" {
  prices = PriceList { ..porch_prices(), box: 32_60, tax: 5_000 }
  expect quote_of(porch(), prices).bill == Bill { sum: 410_10, tax: 20_51, total: 430_61 }
}

test "a doubled joist is bought twice, but takes no more screws" {
  var plan = porch()
  plan.frame.joists[2].is_doubled = true
  expect counts(plan) == [15, 11, 1] and total_of(plan, porch_prices()) == 455_18
  expect quote_of(plan, porch_prices()).lines[2].item == :screws(340)
}

test "each joint takes two more screws, in whole boxes" {
  (joints, screws, boxes) = each((5, 350, 1), (6, 352, 2))
  var plan = porch()
  plan.boards.joints = List.filled_by(joints, i => joint_at(i + 1, 48))
  expect quote_of(plan, porch_prices()).lines[2]
    == Line { item: :screws(screws), count: boxes, price: 32_99 }
}

test "a joist is bought in equal parts, of 8' to 24' in even feet" {
  (depth, count, feet) = each(
    (4 * foot, 10, 8),
    (13 * foot + 5 * inch, 10, 14),
    (24 * foot, 10, 24),
    (24 * foot + 1, 20, 14),
    (60 * foot, 30, 20),
  )
  var plan = porch()
  plan.outline.depth = depth
  expect joist_line(plan, porch_prices())
    == Line { item: :joists(feet * foot), count, price: feet * 1_25 }
}

test "spares are counted on all the boards, and come in the longest length that's cut" {
  // Two rows are 8' and 4', and those two 4' pieces share a 12' board.
  var plan = porch()
  plan.boards.stock = [8 * foot, 12 * foot, 14 * foot]
  plan.boards.joints = [joint_at(1, 96), joint_at(2, 48)]
  expect counts(plan, PriceList { spares: 25 }) == [2, 16 + 5, 10, 1]
}

test "there's no total until the plan is ready and everything available has a price" {
  var plan = porch(), prices = porch_prices(), missing = List<Missing>()
  match each(0..6) {
    0 => plan.boards.joints = [joint_at(1, 40)]
    1 => (plan.boards.wood, missing) = (:ipe, [:board(12 * foot)])
    2 => (plan.boards.width, missing) = (:wide, [:board(12 * foot)])
    3 => (plan.boards.stock, missing) = ([8 * foot, 12 * foot, 8 * foot], [:board(8 * foot)])
    4 => (prices.joist_foot, missing) = (none, [:joists])
    else => (prices.box, missing) = (none, [:screws])
  }

  expect total_of(plan, prices) is none and missing_prices(plan, prices) == missing
}

test "a price of nothing is still a price" {
  expect total_of(porch(), PriceList { boards: [cedar(12, 0)], joist_foot: 0, box: 0 }) == 0
}

// Each length's feet, boards cut and boards bought, for Porch with 16' boards too.
fn with_longer_boards(longer: Listing, spares: SparesPercent = 0) -> List<(Int, Int, Int)> {
  var plan = porch()
  plan.boards.stock = [12 * foot, 16 * foot]
  boards = [cedar(12, 18_50), longer].filter(it => not it.is_blank())
  prices = PriceList { ..porch_prices(), boards, spares }
  quote_of(plan, prices).lines.filter_map(line => {
    :boards(need) = line.item else return none
    (need.length / foot, need.cut, line.count)
  })
}

test "the cutting plan takes longer boards if they're cheaper or on hand, but only with a total" {
  expect with_longer_boards(cedar(16, 17_00)) == [(16, 17, 17)]
  expect with_longer_boards(cedar(16, 26_00, 5)) == [(12, 12, 12), (16, 5, 0)]
  expect with_longer_boards(cedar(16, none, each(0, 5))) == [(12, 17, 17)]
  expect with_longer_boards(cedar(16, 18_50)) == [(12, 17, 17)]
}

test "it weighs what a longer board does to the price of the spares" {
  expect with_longer_boards(cedar(16, 40_00, 1), spares: 10) == [(12, 17, 19)]
  expect with_longer_boards(cedar(16, 40_00, 3), spares: 10) == [(12, 16, 16), (16, 1, 0)]
}
