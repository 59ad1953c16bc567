import random
import ../../share/flaws
import ../../share/lengths { foot, inch }
import ../../share/plan { Boards, Outline, joint_at }
import ../../share/prices { cedar, porch_prices }
import ./framing { framed }
import ./patterns { Pattern, lay }

fn laid_in(plan: Plan, pattern: Pattern, prices: PriceList = PriceList {}) -> Plan {
  lay(plan, pattern, 0, prices) else panic("these joists are close enough")
}

fn boards_cut(plan: Plan) -> Int { cutting.order_of(plan).boards.size }

test "a 24' deck in 16' boards takes fewer of them, and costs less" {
  set_time_limit(2m)
  plan = framed(24, 12, [16 * foot])
  (alternating, stepped, laid) =
    (laid_in(plan, :alternating), laid_in(plan, :stepped), laid_in(plan, :thrifty))
  expect boards_cut(alternating) == 52 and boards_cut(stepped) == 46 and boards_cut(laid) <= 42
  expect checks.hanging_joints(laid).is_empty() and checks.lined_up_joints(laid).is_empty()
  expect laid.pieces().all(piece => piece.length() >= 30 * inch)

  prices = PriceList { ..porch_prices(), boards: [cedar(12, 18_50, 4), cedar(16, 30_00)] }
  totals = [laid_in(plan, :thrifty, prices), alternating, stepped].filter_map(
    it => quotes.total_of(it, prices)
  )
  expect totals[0] < totals[1] and totals[0] < totals[2]
}

test "a 10' deck in 8' and 20' boards gets joints that it could do without" {
  plan = framed(10, 9, [8 * foot, 20 * foot])
  for pattern in [Pattern.alternating, :stepped] {
    expect cutting.order_of(laid_in(plan, pattern)).length_cut() == 380 * foot
  }

  laid = laid_in(plan, :thrifty)
  expect cutting.order_of(laid).length_cut() <= 208 * foot
  expect laid.rows().all(row => laid.joints_in(row).size <= 1)
}

test "it adds no joints if the screws for them cost more than they save" {
  // Without joints, the screws just fit in one box.
  plan = framed(10, 9, [8 * foot, 20 * foot])
  prices = PriceList {
    boards: [cedar(8, 8_00), cedar(20, 20_00)],
    joist_foot: 0,
    box: 500_00,
    box_size: 342,
  }

  expect laid_in(plan, :thrifty, prices) == plan
}

test "the layout doesn't depend on chance, or on the joints that it replaces" {
  var plan = framed(10, 9, [8 * foot, 20 * foot])
  laid = lay(plan, :thrifty, 1)
  plan.boards.joints = [joint_at(3, 50)]
  plan.frame.joists.reverse()
  expect lay(plan, :thrifty, 2)?.boards == laid?.boards
}

// The total, or else the length that's cut, from the cut list's own figures.
fn listed_cost(plan: Plan, prices: PriceList) -> Int {
  quote = quotes.quote_of(plan, prices)
  quote.bill?.total else quote.order.boards.sum(board => board.length)
}

fn short_pieces(plan: Plan) -> Int {
  plan.pieces().count(piece => piece.to - piece.from < 30 * 16)
}

test "on uneven joists, it's never worse than the cheaper of Alternating and Stepped" (
  seed: u64,
  is_priced: Bool,
) {
  set_time_limit(3m)
  var rng = random.new(seed)
  feet = [6 + rng.below(3), 9 + rng.below(8)]
  outline = Outline { width: 8 * foot + rng.below(20 * foot), depth: 4 * foot }
  var plan = Plan { outline, boards: Boards { stock: [feet[0] * foot, feet[1] * foot] } }
  plan = framing.space_evenly(plan, 2 * foot + rng.below(foot), :middle)
  plan.frame.joists.retain(_ => rng.below(3) > 0)
  boards = feet.map(it => cedar(it, it * (100 + rng.below(100)), rng.below(4)))
  prices = if is_priced { PriceList { ..porch_prices(), boards } } else { PriceList {} }

  alternating = lay(plan, :alternating, 0) else return
  (stepped, laid) = (laid_in(plan, :stepped), laid_in(plan, :thrifty, prices))
  rival = if listed_cost(alternating, prices) <= listed_cost(stepped, prices) {
    alternating
  } else {
    stepped
  }

  expect listed_cost(laid, prices) <= listed_cost(rival, prices)
  expect checks.lined_up_joints(laid).size <= checks.lined_up_joints(rival).size
  expect short_pieces(laid) <= short_pieces(rival) and flaws.first_flaw(laid) is none
  expect plan.rows().all(row => laid.joints_in(row).size <= rival.joints_in(row).size + 1)
}
