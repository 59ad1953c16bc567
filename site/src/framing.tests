import ../../share/lengths { foot, inch }
import ../../share/plan { Boards, Outline, Side, Stock, plan_of }

// A deck with joists every 16" from the left edge, as the framer's tool spaces them.
pub fn framed(width_feet: Int, depth_feet: Int = 4, stock: Stock = Boards {}.stock) -> Plan {
  bare = Plan { ..plan_of(width_feet, depth_feet), boards: Boards { stock } }
  space_evenly(bare, 16 * inch, :left)
}

fn inches(plan: Plan) -> List<Int> { plan.frame.joists.map(joist => joist.at / inch) }

test "joists are spaced from either edge or from the middle" {
  plan = plan_of(5, 4, joists: [10])
  expect inches(space_evenly(plan, 16 * inch, :left)) == [16, 32, 48]
  expect inches(space_evenly(plan, 16 * inch, :middle)) == [14, 30, 46]
  expect inches(space_evenly(plan, 16 * inch, :right)) == [12, 28, 44]
}

test "evenly spaced joists fit any deck, and leave no wider span" (width: Side, origin: Origin) {
  spacing = each(12, 16, 24) * inch
  plan = space_evenly(Plan { outline: Outline { width, depth: 4 * foot } }, spacing, origin)
  expect flaws.first_flaw(plan) is none
  expect checks.spans(plan).all(span => span.to - span.from <= spacing)
}

test "a joist that would cut into the rim stands beside it" {
  plan = Plan { outline: Outline { width: 49 * inch, depth: 4 * foot } }
  expect space_evenly(plan, 24 * inch, :left).frame.joists.map(it => Int(it.at)) == [384, 748]
}

test "hanging joints get a joist each, unless another is in the way" {
  plan = plan_of(10, 4, joists: [48], joints: [(1, 30), (2, 49), (3, 30), (4, 90)])
  expect inches(support_hanging_joints(plan)) == [30, 48, 90]
}
