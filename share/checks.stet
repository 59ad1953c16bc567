// What's wrong with a plan. Some things stop its approval, and the rest are only marked.
import ./lengths { inch }
import ./plan { Joint, Joist, Piece, Plan }

// How much joist each of a joint's two board ends needs under it.
pub const bearing = inch / 2

// Few kinds of decking can span more than this.
pub const widest_spacing = 24 * inch

pub fn carries(joist: Joist, at: Int) -> Bool {
  joist.left() + bearing <= at <= joist.right() - bearing
}

pub fn is_supported(plan: Plan, joint: Joint) -> Bool {
  plan.frame.joists.any(joist => carries(joist, joint.at))
}

pub fn hanging_joints(plan: Plan) -> List<Joint> {
  claim every joint in plan.boards.joints { result.has(joint) == not rests_on_a_joist(plan, joint) }

  plan.boards.joints.filter(joint => not is_supported(plan, joint))
}

// Two joints on one joist make one seam, even if they're a little apart.
fn line_up(plan: Plan, a: Joint, b: Joint) -> Bool {
  (a.row - b.row).abs() == 1
    and (a.at == b.at
      or plan.frame.joists.any(joist => carries(joist, a.at) and carries(joist, b.at)))
}

pub fn lined_up_joints(plan: Plan) -> List<Joint> {
  claim every a in plan.boards.joints {
    every b in plan.boards.joints {
      if a.row + 1 == b.row and a.at == b.at { result.has(a) and result.has(b) }
    }
  }

  joints = plan.boards.joints
  joints.filter(joint => joints.any(other => line_up(plan, joint, other)))
}

// The pieces that can't be cut from any board that's available.
pub fn long_pieces(plan: Plan) -> List<Piece> {
  plan.pieces().filter(piece => piece.length() > plan.boards.longest())
}

// From the middle of one joist to the middle of the next.
pub data Span { from: Int, to: Int }

pub fn spans(plan: Plan) -> List<Span> {
  middles = (plan.frame.joists + plan.outline.rim_joists()).map(joist => Int(joist.at)).sorted()
  List.filled_by(middles.size - 1, i => Span { from: middles[i], to: middles[i + 1] })
}

pub fn wide_spans(plan: Plan) -> List<Span> {
  spans(plan).filter(span => span.to - span.from > widest_spacing)
}

// Whether the homeowner may approve it.
pub fn is_ready(plan: Plan) -> Bool {
  claim result
    == (plan.frame.joists.size > 0
      and (every joint in plan.boards.joints { rests_on_a_joist(plan, joint) })
      and every piece in plan.pieces() {
        any length in plan.boards.stock { piece.to - piece.from <= length }
      })

  // No row is passed over, so the finisher never meets a piece that they can't cut.
  claim if result {
    every row in 1..=plan.row_count() {
      every piece in plan.pieces_in(row) {
        any length in plan.boards.stock { piece.to - piece.from <= length }
      }
    }
  }

  not plan.frame.joists.is_empty()
    and hanging_joints(plan).is_empty()
    and long_pieces(plan).is_empty()
}

// Says why a plan isn't ready, in a sentence for each reason.
pub fn obstacles(plan: Plan) -> List<Text> {
  claim result.is_empty() == is_ready(plan)

  var reasons = List<Text>()
  (hanging, too_long) = (hanging_joints(plan).size, long_pieces(plan).size)
  if plan.frame.joists.is_empty() { reasons.push("There are no joists yet.") }
  if hanging > 0 {
    reasons.push("{hanging.with_noun("joint hangs", "joints hang")} in the air.")
  }

  if too_long > 0 {
    reasons.push("{too_long.with_noun("piece is", "pieces are")} longer than any board available.")
  }

  reasons
}

// The rule in a carpenter's terms, apart from the code that it checks: a joint is within a quarter
// of an inch of a joist's middle, or within an inch of a doubled one's.
spec fn rests_on_a_joist(plan: Plan, joint: Joint) -> Bool {
  any joist in plan.frame.joists {
    (joint.at - joist.at).abs() <= if joist.is_doubled { 16 } else { 4 }
  }
}
