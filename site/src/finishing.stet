// The finisher's changes to a draft. Each gives a new plan, which the draft then tests for flaws.
import ../../share/checks
import ../../share/lengths { inch }
import ../../share/plan { Boards, Joint, Plan, Position, Stock, StockLength, shortest_piece }

// A piece that's shorter than this is a stub, which rests on too few joists to stay flat. It's
// allowed, but the patterns avoid it.
pub const comfortable_length = 30 * inch

// Leaves out any joint that's no longer on the deck, as when wider boards make fewer rows.
pub fn with_boards(plan: Plan, boards: Boards) -> Plan {
  var changed = Plan { ..plan, boards }
  (row_count, last_place) = (changed.row_count(), plan.outline.width - shortest_piece)
  changed.boards.joints.retain(joint => joint.row <= row_count and joint.at <= last_place)
  changed
}

pub fn with_joints(plan: Plan, joints: [Joint]) -> Plan {
  var changed = copy plan
  changed.boards.joints = joints.sorted_by(joint => (joint.row, joint.at))
  changed
}

pub fn add(plan: Plan, joint: Joint) -> Plan { with_joints(plan, plan.boards.joints + [joint]) }

pub fn remove(plan: Plan, joint: Joint) -> Plan {
  with_joints(plan, plan.boards.joints.filter(other => other != joint))
}

pub fn move(plan: Plan, joint: Joint, to: Position) -> Plan {
  add(remove(plan, joint), Joint { row: joint.row, at: to })
}

// Adds a length or takes it away. It's none if that would leave no lengths, or too many.
pub fn toggle_length(stock: Stock, length: StockLength) -> Stock? {
  Stock.of(
    if stock.has(length) { stock.filter(it => it != length) } else { (stock + [length]).sorted() }
  )
}

// Moves each hanging joint to the nearest joist that leaves its pieces a usable length. A joint
// never passes its neighbor, and stays where it is if no joist will do.
pub fn land_hanging_joints(plan: Plan) -> Plan {
  var landed = copy plan
  for joint in checks.hanging_joints(plan) {
    pieces = landed.pieces_in(joint.row)
    left = pieces.first_where(piece => piece.to == joint.at) else continue
    right = pieces.first_where(piece => piece.from == joint.at) else continue
    places = plan.frame.joists
      .map(joist => joist.at)
      .filter(at => left.from + shortest_piece <= at <= right.to - shortest_piece)
    longest = plan.boards.longest()
    best = places.min_by(
      at => (at - left.from > longest or right.to - at > longest, (at - joint.at).abs())
    ) else continue
    landed = move(landed, joint, best)
  }

  landed
}
