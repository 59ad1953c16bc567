// Lays out every row's joints in a pattern. A pattern puts a penalty on each place that a joint
// could go, and each row is the way across the deck, from joist to joist, whose penalties add up
// least.
import random
import ../../share/lengths { inch }
import ../../share/plan { Joint, Plan, Position, shortest_piece }
import ../../share/prices { PriceList }
import ./finishing { comfortable_length }
import ./thrifty

pub table Pattern | label: Str {
  alternating     | "Alternating"
  stepped         | "Stepped"
  scattered       | "Scattered"
  thrifty         | "Thrifty"
}

// Penalties are in inches, so that 20 is as bad as a joint that's 20" from where its pattern wants
// it.
const lined_up_penalty = 10_000
const stub_penalty = 200
const crowded_penalty = 80

// Returns none if some row can't be crossed with the lengths available.
pub fn lay(plan: Plan, pattern: Pattern, seed: u64, prices: PriceList = PriceList {}) -> Plan? {
  match pattern {
    :alternating => lay_rows(plan, alternating)
    :stepped => lay_rows(plan, stepped)
    :scattered => lay_rows(plan, :scatter(seed))
    :thrifty =>
      thrifty.improve_on(try lay_rows(plan, alternating), try lay_rows(plan, stepped), prices)
  }
}

type Rhythm = steps(Int) | scatter(seed: u64)

const alternating = Rhythm.steps(2)
const stepped = Rhythm.steps(4)

fn lay_rows(plan: Plan, rhythm: Rhythm) -> Plan? {
  places = plan.frame.joists.map(joist => joist.at).sorted()
  var rng = random.new(if rhythm is :scatter(seed) { seed } else { 0 }), joints = List<Joint>()
  var last_row = List<Position>(), row_before = List<Position>()
  for row in plan.rows() {
    var penalties = List<Int>()
    for at in places {
      penalty = match rhythm {
        :steps(steps) => penalty_in_steps(at, row, steps, plan.boards.longest())
        :scatter(_) => 100 + rng.below(60) + crowding(at, last_row) + crowding(at, row_before) / 2
      }

      penalties.push(if last_row.has(at) { penalty + lined_up_penalty } else { penalty })
    }

    chosen = try best_row(plan, places, penalties)
    for at in chosen { joints.push(Joint { row, at }) }
    row_before = replace(edit last_row, chosen)
  }

  finishing.with_joints(plan, joints)
}

// The joints would ideally be a whole board apart, and move along by a fraction of one in each row.
fn penalty_in_steps(at: Int, row: Int, steps: Int, board: Int) -> Int {
  past_ideal = (at - row * board / steps).floor_mod(board)
  10 + min(past_ideal, board - past_ideal) / inch
}

fn crowding(at: Int, joints: [Position]) -> Int {
  if joints.any(other => (at - other).abs() < comfortable_length) { crowded_penalty } else { 0 }
}

// The best way to get from the left edge to `at`.
data Route { at: Int, penalty: Int, joints: List<Position> }

fn best_row(plan: Plan, places: [Position], penalties: [Int]) -> List<Position>? {
  var routes: List<Route> = [Route { at: 0, penalty: 0, joints: [] }]
  for i, at in places {
    route = extend_best(routes, at, plan.boards.longest()) else continue
    routes.push(Route { at, penalty: route.penalty + penalties[i], joints: route.joints + [at] })
  }

  extend_best(routes, plan.outline.width, plan.boards.longest())?.joints
}

// Adds a piece that ends at `to`, to whichever route then has the least penalty.
fn extend_best(routes: [Route], to: Int, longest: Int) -> Route? {
  var best: Route? = none
  for route in routes {
    length = to - route.at
    if not (shortest_piece <= length <= longest) { continue }
    penalty = route.penalty + if length < comfortable_length { stub_penalty } else { 0 }
    if penalty < (best?.penalty else Int.max_value()) {
      best = Route { at: to, penalty, joints: route.joints }
    }
  }

  best
}
