// What makes a plan impossible, and not just unfinished. A plan with a flaw is never saved.
import ./lengths { show, show_inches }
import ./plan { Joist, Piece, Plan, joist_thickness, max_joints, max_joists, shortest_piece }

pub type Flaw =
  | too_many_joists
  | too_many_joints
  | joist_outside(Joist)
  | joists_overlap(Joist, Joist)
  | no_such_row(Int)
  | short_piece(Piece)

pub fn first_flaw(plan: Plan) -> Flaw? { frame_flaw(plan) else boards_flaw(plan) }

pub fn frame_flaw(plan: Plan) -> Flaw? {
  // Every joist is on the deck, and any two have at least a joist's thickness between their
  // middles.
  claim if result is none {
    every i, a in plan.frame.joists {
      0 < a.at < plan.outline.width
        and every j in 0..i { (a.at - plan.frame.joists[j].at).abs() >= 24 }
    }
  }

  joists = plan.frame.joists
  if joists.size > max_joists { return :too_many_joists }
  for i, joist in joists {
    if not is_between_rims(joist, plan.outline.width) { return :joist_outside(joist) }
    if joists[..i].first_where(other => overlap(joist, other)) is some(other) {
      return :joists_overlap(other, joist)
    }
  }

  none
}

pub fn is_between_rims(joist: Joist, width: Int) -> Bool {
  joist_thickness <= joist.left() and joist.right() <= width - joist_thickness
}

fn overlap(a: Joist, b: Joist) -> Bool { a.left() < b.right() and b.left() < a.right() }

// A joint that's past the edge, or on top of another, makes a piece that's too short.
pub fn boards_flaw(plan: Plan) -> Flaw? {
  // No row adds up only because one of its pieces is a sliver, or less than nothing.
  claim if result is none {
    every piece in plan.pieces() { piece.to - piece.from >= 6 * 16 }
  }

  joints = plan.boards.joints
  if joints.size > max_joints { return :too_many_joints }
  if joints.first_where(joint => joint.row > plan.row_count()) is some(joint) {
    return :no_such_row(joint.row)
  }

  :short_piece(try plan.pieces().first_where(piece => piece.length() < shortest_piece))
}

pub fn Flaw.explanation(self) -> Text {
  match self {
    :too_many_joists => "A deck can have up to {max_joists} joists."
    :too_many_joints => "A deck can have up to {max_joints.with_commas()} joints."
    :joist_outside(joist) =>
      "The joist at {show_inches(joist.at)} wouldn't be inside the rim joists."
    :joists_overlap(a, b) =>
      "The joists at {show_inches(a.at)} and {show_inches(b.at)} would overlap."
    :no_such_row(row) => "There would be a joint in row {row}, which is off the deck."
    :short_piece(piece) if piece.length() < 0 => {
      "The joint at {show_inches(piece.from)} in row {piece.row} would be off the deck."
    }
    :short_piece(piece) => "Row {piece.row} would have a piece under {show(shortest_piece)} long."
  }
}
