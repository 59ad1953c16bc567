// What makes a plan impossible, and not just unfinished. A plan with a flaw is never saved.
import ./lengths { show, show_inches }
import ./plan { Joint, Joist, Piece, Plan, joist_thickness, max_joints, max_joists, shortest_piece }

pub type Flaw =
  | too_many_joists
  | too_many_joints
  | joist_outside(Joist)
  | joists_overlap(Joist, Joist)
  | no_such_row(Int)
  | short_piece(Piece)

pub fn first_flaw(plan: Plan) -> Flaw? {
  claim (result is none) == (joists_fit(plan) and joints_fit(plan))

  frame_flaw(plan) else boards_flaw(plan)
}

pub fn frame_flaw(plan: Plan) -> Flaw? {
  claim (result is none) == joists_fit(plan)

  joists = plan.frame.joists
  if joists.size > max_joists { return :too_many_joists }
  for i, joist in joists {
    if not is_between_rims(joist, plan.outline.width) { return :joist_outside(joist) }
    if joists[..i].first_where(other => overlap(joist, other)) is some(other) {
      return :joists_overlap(other, joist)
    }
  }

  none
}

pub fn is_between_rims(joist: Joist, width: Int) -> Bool {
  joist_thickness <= joist.left() and joist.right() <= width - joist_thickness
}

fn overlap(a: Joist, b: Joist) -> Bool { a.left() < b.right() and b.left() < a.right() }

// A joint that's past the edge, or on top of another, makes a piece that's too short.
pub fn boards_flaw(plan: Plan) -> Flaw? {
  // No row adds up only because one of its pieces is a sliver, or less than nothing.
  claim if result is none {
    every piece in plan.pieces() { piece.to - piece.from >= 6 * 16 }
  }

  claim (result is none) == joints_fit(plan)

  joints = plan.boards.joints
  if joints.size > max_joints { return :too_many_joints }
  if joints.first_where(joint => joint.row > plan.row_count()) is some(joint) {
    return :no_such_row(joint.row)
  }

  proof rows_are_independent(joints, plan.outline.width, plan.row_count())
  pieces = plan.pieces()
  prove every row in 1..=plan.row_count() {
    (every piece in plan.pieces_in(row) { piece.to - piece.from >= 96 })
      == have_room(joints.filter(joint => joint.row == row), plan.outline.width)
  } by {
    sliver_means_crowding(plan, row)
  }

  :short_piece(try pieces.first_where(piece => piece.length() < shortest_piece))
}

pub fn Flaw.explanation(self) -> Text {
  match self {
    :too_many_joists => "A deck can have up to {max_joists} joists."
    :too_many_joints => "A deck can have up to {max_joints.with_commas()} joints."
    :joist_outside(joist) =>
      "The joist at {show_inches(joist.at)} wouldn't be inside the rim joists."
    :joists_overlap(a, b) =>
      "The joists at {show_inches(a.at)} and {show_inches(b.at)} would overlap."
    :no_such_row(row) => "There would be a joint in row {row}, which is off the deck."
    :short_piece(piece) if piece.length() < 0 => {
      "The joint at {show_inches(piece.from)} in row {piece.row} would be off the deck."
    }
    :short_piece(piece) => "Row {piece.row} would have a piece under {show(shortest_piece)} long."
  }
}

// These give the rule in a carpenter's terms, apart from the code that they check. A rim is 1½"
// thick, and a joist reaches ¾" each side of its middle, or 1½" if it's doubled.
spec fn joists_fit(plan: Plan) -> Bool {
  joists = plan.frame.joists
  joists.size <= 200 and every i, joist in joists {
    24 + reach(joist) <= joist.at <= plan.outline.width - 24 - reach(joist) and every j in 0..i {
      (joist.at - joists[j].at).abs() >= reach(joist) + reach(joists[j])
    }
  }
}

spec fn reach(joist: Joist) -> Int {
  if joist.is_doubled { 24 } else { 12 }
}

// Each joint is in one of the deck's rows, and at least 6" from the edges and the row's others.
spec fn joints_fit(plan: Plan) -> Bool {
  joints = plan.boards.joints
  joints.size <= 2_500
    and (every joint in joints { joint.row <= plan.row_count() })
    and have_room(joints, plan.outline.width)
}

spec fn have_room(joints: [Joint], width: Int) -> Bool {
  every i, joint in joints {
    96 <= joint.at <= width - 96 and every j in 0..i { are_apart(joints[j], joint) }
  }
}

spec fn are_apart(a: Joint, b: Joint) -> Bool { a.row != b.row or (a.at - b.at).abs() >= 96 }

// The code measures pieces and the rule measures joints. Within a row, that comes to the same.
proof fn sliver_means_crowding(plan: Plan, row: Int) {
  require plan.pieces_in(row) returns _
  claim (every piece in plan.pieces_in(row) { piece.to - piece.from >= 96 })
    == have_room(plan.boards.joints.filter(joint => joint.row == row), plan.outline.width)

  in_row = plan.boards.joints.filter(joint => joint.row == row)
  in_order = plan.joints_in(row)
  pieces = plan.pieces_in(row)
  permutation_all_pairs(in_order, in_row, (a, b) => are_apart(a, b))
  prove have_room(in_order, plan.outline.width) == have_room(in_row, plan.outline.width)
  prove pieces.size == in_order.size + 1
  prove every i, joint in in_order {
    joint.row == row and pieces[i].to == joint.at and pieces[i + 1].from == joint.at
  }

  prove if every piece in pieces { piece.to - piece.from >= 96 } {
    have_room(in_order, plan.outline.width)
  }

  prove if have_room(in_order, plan.outline.width) {
    every piece in pieces { piece.to - piece.from >= 96 }
  }
}

// Joints in different rows can't crowd each other, so it's enough to look at one row at a time.
proof fn rows_are_independent(joints: [Joint], width: Int, row_count: Int) {
  require every joint in joints { joint.row <= row_count }
  claim have_room(joints, width)
    == every row in 1..=row_count { have_room(joints.filter(joint => joint.row == row), width) }

  last = joints.last() else return
  rest = joints[..joints.size - 1]
  rows_are_independent(rest, width, row_count)

  prove every row in 1..=row_count {
    if have_room(joints.filter(joint => joint.row == row), width) {
      have_room(rest.filter(joint => joint.row == row), width)
    }
  }

  prove if have_room(joints.filter(joint => joint.row == last.row), width) {
    96 <= last.at <= width - 96
      and (every other in rest.filter(joint => joint.row == last.row) { are_apart(other, last) })
      and every other in rest { are_apart(other, last) }
  }
}
