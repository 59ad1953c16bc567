import ../../share/checks
import ../../share/flaws
import ../../share/lengths { foot }
import ../../share/plan {
  BoardWidth, Boards, Frame, Joist, Outline, Side, Stock, StockLength, plan_of,
}
import ./framing { framed }

fn joint_feet(plan: Plan?) -> List<Int> {
  plan?.boards.joints.map(joint => joint.at / foot) else []
}

test "a 20' deck in 16' boards gets the patterns that a finisher would expect" {
  expect joint_feet(lay(framed(20), :alternating, 0)) == [8, 16, 8, 16, 8, 16, 8, 16, 8]
  expect joint_feet(lay(framed(20), :stepped, 0)) == [4, 8, 12, 16, 4, 8, 12, 16, 4]
}

test "a row that one board can cross gets no joints" {
  expect lay(framed(16), each(Pattern.all), 0) == framed(16)
}

test "each scattering is different" {
  expect lay(framed(20), :scattered, 1) != lay(framed(20), :scattered, 2)
}

test "there's no pattern if the joists are too far apart" {
  expect lay(plan_of(20, 4, joists: each([], [24], [24, 220])), :stepped, 0) is none
}

test "joints line up only if there's no other way" {
  laid = lay(plan_of(20, 4, joists: [120]), :stepped, 0) else panic("one joist is enough")
  expect checks.is_ready(laid) and checks.lined_up_joints(laid).size == 9
}

test "on evenly spaced joists, a pattern can be approved and has nothing lined up" (
  width: Side,
  length: StockLength,
  pattern: Pattern,
  origin: framing.Origin,
  is_wide_spacing: Bool,
  seed: u64,
) {
  bare = Plan { outline: Outline { width, depth: 4 * foot }, boards: Boards { stock: [length] } }
  joisted = framing.space_evenly(bare, if is_wide_spacing { 24 * inch } else { 16 * inch }, origin)
  laid = lay(joisted, pattern, seed) else panic("these joists are close enough")
  expect flaws.first_flaw(laid) is none and checks.is_ready(laid)
  expect checks.lined_up_joints(laid).is_empty() and laid.frame == joisted.frame
}

// A joist, and the clear space to its left.
data Bay { clear: Int, is_doubled: Bool } where 0 <= clear <= 8 * foot
type Bays = List<Bay> where it.size <= 24

// The deck is as wide as the bays make it, and its joists are listed in no order.
fn framed_in(bays: Bays, last_clear: Int, boards: Boards, seed: u64) -> Plan {
  var joists = List<Joist>(), edge = 24, rng = random.new(seed)
  for bay in bays {
    thickness = if bay.is_doubled { 48 } else { 24 }
    if edge + bay.clear + thickness + 24 > 60 * foot { break }
    joists.push(Joist { at: edge + bay.clear + thickness / 2, is_doubled: bay.is_doubled })
    edge += bay.clear + thickness
  }

  rng.shuffle(edit joists)
  width = (edge + last_clear + 24).clamp(4 * foot, 60 * foot)
  Plan { outline: Outline { width, depth: 4 * foot }, frame: Frame { joists }, boards }
}

// Whether a row can be laid with joints only at `places`, in pieces that the stock can make.
fn can_cross(plan: Plan, places: [Int]) -> Bool {
  var reached: List<Int> = [0]
  for to in places.sorted() + [Int(plan.outline.width)] {
    if reached.any(
      from => to - from >= 96 and plan.boards.stock.any(length => to - from <= length)
    ) {
      reached.push(to)
    }
  }

  reached.has(plan.outline.width)
}

fn expect_sound_pattern(plan: Plan, pattern: Pattern, seed: u64) {
  middles = plan.frame.joists.map(joist => Int(joist.at))
  found = lay(plan, pattern, seed)
  expect (found is not none) == can_cross(plan, middles)
  laid = found else return
  expect laid == Plan { ..plan, boards: Boards { ..plan.boards, joints: laid.boards.joints } }
  expect flaws.first_flaw(laid) is none
  expect checks.hanging_joints(laid).is_empty() and checks.long_pieces(laid).is_empty()

  // A row only lines up with the one before it if it can't be laid on the other joists.
  for row in 2..=laid.row_count() {
    used = laid.joints_in(row - 1).map(joint => Int(joint.at))
    lines_up = laid.joints_in(row).any(joint => used.has(joint.at))
    expect lines_up == not can_cross(plan, middles.filter(at => not used.has(at)))
  }
}

test "on any joists and boards, there's a sound pattern just when a row can be laid" (
  bays: Bays,
  last: Bay,
  stock: Stock,
  width: BoardWidth,
  pattern: Pattern,
  seed: u64,
) {
  // The joint is there to be replaced.
  boards = Boards { stock, width, joints: [Joint { row: 1, at: 100 }] }
  expect_sound_pattern(framed_in(bays, last.clear, boards, seed), pattern, seed)
}

// Drawn numbers lean toward the ends of their ranges, so they seldom make a frame like a real one.
test "so there is on a wide deck with uneven bays and short boards" (pattern: Pattern, seed: u64) {
  var rng = random.new(seed)
  widest = 12 * inch + rng.below(4 * foot)
  bays = List.filled_by(24, _ => Bay { clear: rng.below(widest), is_doubled: rng.below(4) == 0 })
  stock: Stock = [6 * foot + rng.below(4 * foot), 6 * foot + rng.below(4 * foot)]
  expect_sound_pattern(framed_in(bays, rng.below(widest), Boards { stock }, seed), pattern, seed)
}

test "the limit on joints leaves room for the largest deck in the shortest, narrowest boards" {
  boards = Boards { width: :narrow, gap: :tight, stock: [6 * foot] }
  joisted = framing.space_evenly(Plan { ..plan_of(60, 60), boards }, each(12, 16, 24) * inch, :left)
  laid = lay(joisted, each(Pattern.all), 0) else panic("these joists are close enough")
  expect laid.boards.joints.size <= 2_500
}
