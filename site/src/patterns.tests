import ../../share/checks
import ../../share/flaws
import ../../share/lengths { foot }
import ../../share/plan { Boards, Outline, Side, StockLength, plan_of }
import ./framing

fn framed(width_feet: Int) -> Plan {
  framing.space_evenly(plan_of(width_feet, 4), 16 * inch, :left)
}

fn joint_feet(plan: Plan?) -> List<Int> {
  plan?.boards.joints.map(joint => joint.at / foot) else []
}

test "a 20' deck in 16' boards gets the patterns that a finisher would expect" {
  expect joint_feet(lay(framed(20), :alternating, 0)) == [8, 16, 8, 16, 8, 16, 8, 16, 8]
  expect joint_feet(lay(framed(20), :stepped, 0)) == [4, 8, 12, 16, 4, 8, 12, 16, 4]
}

test "a row that one board can cross gets no joints" {
  expect lay(framed(16), each(Pattern.all), 0) == framed(16)
}

test "each scattering is different" {
  expect lay(framed(20), :scattered, 1) != lay(framed(20), :scattered, 2)
}

test "there's no pattern if the joists are too far apart" {
  expect lay(plan_of(20, 4, joists: each([], [24], [24, 220])), :stepped, 0) is none
}

test "joints line up only if there's no other way" {
  laid = lay(plan_of(20, 4, joists: [120]), :stepped, 0) else panic("one joist is enough")
  expect checks.is_ready(laid) and checks.lined_up_joints(laid).size == 9
}

test "on evenly spaced joists, a pattern can be approved and has nothing lined up" (
  width: Side,
  length: StockLength,
  pattern: Pattern,
  origin: framing.Origin,
  is_wide_spacing: Bool,
  seed: u64,
) {
  bare = Plan { outline: Outline { width, depth: 4 * foot }, boards: Boards { stock: [length] } }
  joisted = framing.space_evenly(bare, if is_wide_spacing { 24 * inch } else { 16 * inch }, origin)
  laid = lay(joisted, pattern, seed) else panic("these joists are close enough")
  expect flaws.first_flaw(laid) is none and checks.is_ready(laid)
  expect checks.lined_up_joints(laid).is_empty() and laid.frame == joisted.frame
}
