// The Thrifty pattern. It starts from the cheaper of two others, and only takes a layout from the
// search if that really costs less and is no worse to look at or walk on.
import ../../share/checks
import ../../share/cutting
import ../../share/plan { Plan }
import ../../share/prices { PriceList }
import ../../share/quotes
import ./finishing { comfortable_length }
import ./layout_search

pub fn improve_on(alternating: Plan, stepped: Plan, prices: PriceList) -> Plan {
  claim if (
    cost_of(alternating, prices),
    cost_of(stepped, prices),
    cost_of(result, prices),
  ) returns costs {
    cheaper = if costs.0 <= costs.1 { alternating } else { stepped }
    costs.2 <= min(costs.0, costs.1)
      and (identical(result, cheaper) or is_as_sound(result, cheaper))
  }

  (alternating_cost, stepped_cost) = (cost_of(alternating, prices), cost_of(stepped, prices))
  rival = if stepped_cost < alternating_cost { stepped } else { alternating }
  var best = copy rival, least = min(alternating_cost, stepped_cost)
  for laid in layout_search.finalists(rival, alternating, prices) {
    invariant least == cost_of(best, prices) and least <= min(alternating_cost, stepped_cost)
    invariant identical(best, rival) or is_as_sound(best, rival)

    cost = cost_of(laid, prices)
    if cost < least and is_as_sound(laid, rival) { (best, least) = (laid, cost) }
  }

  best
}

// The total or, with prices missing, the length of all the boards that are cut.
pub fn cost_of(plan: Plan, prices: PriceList) -> Int {
  quotes.total_of(plan, prices) else cutting.order_of(plan).length_cut()
}

fn is_as_sound(laid: Plan, rival: Plan) -> Bool {
  checks.is_ready(laid)
    and checks.lined_up_joints(laid).size <= checks.lined_up_joints(rival).size
    and stub_count(laid) <= stub_count(rival)
    and rival.rows().all(row => laid.joints_in(row).size <= rival.joints_in(row).size + 1)
}

fn stub_count(plan: Plan) -> Int {
  plan.pieces().count(piece => piece.length() < comfortable_length)
}
