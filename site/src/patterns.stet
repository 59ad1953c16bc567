// Lays out every row's joints in a pattern. Each row is the cheapest way across the deck from joist
// to joist, where a pattern is just a price on each place that a joint could go.
import random
import ../../share/lengths { inch }
import ../../share/plan { Joint, Plan, Position, shortest_piece }
import ../../share/prices { PriceList }
import ./finishing
import ./thrifty

pub table Pattern | label: Str {
  alternating     | "Alternating"
  stepped         | "Stepped"
  scattered       | "Scattered"
  thrifty         | "Thrifty"
}

// Prices are in inches, so that 20 is as bad as a joint that's 20" from where its pattern wants it.
const lined_up_price = 10_000
const stub_price = 200
const crowded_price = 80

// A piece that's shorter than this is a stub, which rests on too few joists to stay flat.
pub const comfortable_length = 30 * inch

// Returns none if some row can't be crossed with the lengths available.
pub fn lay(plan: Plan, pattern: Pattern, seed: u64, price_list: PriceList = PriceList {}) -> Plan? {
  match pattern {
    :alternating => lay_rows(plan, alternating)
    :stepped => lay_rows(plan, stepped)
    :scattered => lay_rows(plan, :scatter(seed))
    :thrifty =>
      thrifty.improve_on(try lay_rows(plan, alternating), try lay_rows(plan, stepped), price_list)
  }
}

type Rhythm = steps(Int) | scatter(seed: u64)

const alternating = Rhythm.steps(2)
const stepped = Rhythm.steps(4)

fn lay_rows(plan: Plan, rhythm: Rhythm) -> Plan? {
  places = plan.frame.joists.map(joist => joist.at).sorted()
  var rng = random.new(if rhythm is :scatter(seed) { seed } else { 0 }), joints = List<Joint>()
  var last_row = List<Position>(), row_before = List<Position>()
  for row in plan.rows() {
    var prices = List<Int>()
    for at in places {
      price = match rhythm {
        :steps(steps) => price_in_steps(at, row, steps, plan.boards.longest())
        :scatter(_) => 100 + rng.below(60) + crowding(at, last_row) + crowding(at, row_before) / 2
      }

      prices.push(if last_row.has(at) { price + lined_up_price } else { price })
    }

    chosen = try cheapest_row(plan, places, prices)
    for at in chosen { joints.push(Joint { row, at }) }
    row_before = replace(edit last_row, chosen)
  }

  finishing.with_joints(plan, joints)
}

// The joints would ideally be a whole board apart, and move along by a fraction of one in each row.
fn price_in_steps(at: Int, row: Int, steps: Int, board: Int) -> Int {
  past_ideal = (at - row * board / steps).floor_mod(board)
  10 + min(past_ideal, board - past_ideal) / inch
}

fn crowding(at: Int, joints: [Position]) -> Int {
  if joints.any(other => (at - other).abs() < comfortable_length) { crowded_price } else { 0 }
}

// The cheapest way to get from the left edge to `at`.
data Route { at: Int, price: Int, joints: List<Position> }

fn cheapest_row(plan: Plan, places: [Position], prices: [Int]) -> List<Position>? {
  var routes: List<Route> = [Route { at: 0, price: 0, joints: [] }]
  for i, at in places {
    route = extend_cheapest(routes, at, plan.boards.longest()) else continue
    routes.push(Route { at, price: route.price + prices[i], joints: route.joints + [at] })
  }

  extend_cheapest(routes, plan.outline.width, plan.boards.longest())?.joints
}

// Adds a piece that ends at `to`, to whichever route that's cheapest for.
fn extend_cheapest(routes: [Route], to: Int, longest: Int) -> Route? {
  var best: Route? = none
  for route in routes {
    length = to - route.at
    if not (shortest_piece <= length <= longest) { continue }
    price = route.price + if length < comfortable_length { stub_price } else { 0 }
    if price < (best?.price else Int.max_value()) {
      best = Route { at: to, price, joints: route.joints }
    }
  }

  best
}
