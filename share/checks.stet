// What's wrong with a plan. Some things stop its approval, and the rest are only marked.
import ./lengths { inch }
import ./plan { Joint, Joist, Piece, Plan }

// How much joist each of a joint's two board ends needs under it.
pub const bearing = inch / 2

// Few kinds of decking can span more than this.
pub const widest_spacing = 24 * inch

pub fn carries(joist: Joist, at: Int) -> Bool {
  joist.left() + bearing <= at <= joist.right() - bearing
}

pub fn is_supported(plan: Plan, joint: Joint) -> Bool {
  plan.frame.joists.any(joist => carries(joist, joint.at))
}

pub fn hanging_joints(plan: Plan) -> List<Joint> {
  claim result == plan.boards.joints.filter(joint => not rests_on_a_joist(plan, joint))

  plan.boards.joints.filter(joint => not is_supported(plan, joint))
}

// The first and last places that are in line with a joint. Two joints on one joist make one seam,
// even if they're a little apart.
fn seam_around(plan: Plan, joint: Joint) -> (Int, Int) {
  claim every other: Joint {
    (result.0 <= other.at <= result.1) == are_in_line(plan, joint, other)
  }

  var first = Int(joint.at), last = Int(joint.at)
  for done, joist in plan.frame.joists {
    invariant first <= joint.at <= last
    invariant every other: Joint {
      (first <= other.at <= last)
        == (other.at == joint.at
          or any it in plan.frame.joists[..done] { is_on(joint, it) and is_on(other, it) })
    }

    if carries(joist, joint.at) {
      first = min(first, joist.left() + bearing)
      last = max(last, joist.right() - bearing)
    }
  }

  (first, last)
}

// The server draws this for anyone's deck, so it looks at the joists once, and not for each other
// joint.
fn is_lined_up(plan: Plan, joint: Joint) -> Bool {
  claim result == makes_a_seam(plan, joint)

  (first, last) = seam_around(plan, joint)
  plan.boards.joints.any(other => (other.row - joint.row).abs() == 1 and first <= other.at <= last)
}

pub fn lined_up_joints(plan: Plan) -> List<Joint> {
  claim result == plan.boards.joints.filter(joint => makes_a_seam(plan, joint))

  // Neither half of a seam goes unmarked.
  claim every a in plan.boards.joints {
    every b in plan.boards.joints {
      if a.row + 1 == b.row and are_in_line(plan, a, b) { result.has(a) and result.has(b) }
    }
  }

  plan.boards.joints.filter(joint => is_lined_up(plan, joint))
}

// The pieces that can't be cut from any board that's available.
pub fn long_pieces(plan: Plan) -> List<Piece> {
  claim result == plan.pieces()
    .filter(piece => every length in plan.boards.stock { piece.to - piece.from > length })

  plan.pieces().filter(piece => piece.length() > plan.boards.longest())
}

// From the middle of one joist to the middle of the next.
pub data Span { from: Int, to: Int }

// The rims are among them.
fn joist_middles(plan: Plan) -> List<Int> {
  claim result.size >= 2
  claim every i in 1..result.size { result[i - 1] <= result[i] }
  claim every at: Int { result.has(at) == has_joist_at(plan, at) }

  (plan.frame.joists + plan.outline.rim_joists()).map(joist => Int(joist.at)).sorted()
}

pub fn spans(plan: Plan) -> List<Span> {
  claim every span: Span {
    if span.from < span.to { result.has(span) == is_a_gap(plan, span) }
  }

  middles = joist_middles(plan)
  spans = List.filled_by(middles.size - 1, i => Span { from: middles[i], to: middles[i + 1] })
  prove every span in spans { is_a_gap(plan, span) }
  prove every span: Span {
    if span.from < span.to and is_a_gap(plan, span) { spans.has(span) }
  } by {
    // The span starts at the last joist that's there, in case two are.
    spec i = middles.find_last_where(at => at == span.from) else 0
    prove middles[i] == span.from and i + 1 < middles.size
  }

  spans
}

pub fn wide_spans(plan: Plan) -> List<Span> {
  // It has each pair of joists, counting the rims, that are over 24" apart with none between them.
  claim every span: Span {
    result.has(span) == (is_a_gap(plan, span) and span.to - span.from > 24 * 16)
  }

  spans(plan).filter(span => span.to - span.from > widest_spacing)
}

// Whether the homeowner may approve it.
pub fn is_ready(plan: Plan) -> Bool {
  claim result
    == (plan.frame.joists.size > 0
      and (every joint in plan.boards.joints { rests_on_a_joist(plan, joint) })
      and every piece in plan.pieces() {
        any length in plan.boards.stock { piece.to - piece.from <= length }
      })

  // No row is passed over, so the finisher never meets a piece that they can't cut.
  claim if result {
    every row in 1..=plan.row_count() {
      every piece in plan.pieces_in(row) {
        any length in plan.boards.stock { piece.to - piece.from <= length }
      }
    }
  }

  not plan.frame.joists.is_empty()
    and hanging_joints(plan).is_empty()
    and long_pieces(plan).is_empty()
}

// Says why a plan isn't ready, in a sentence for each reason.
pub fn obstacles(plan: Plan) -> List<Text> {
  claim result.is_empty() == is_ready(plan)

  var reasons = List<Text>()
  (hanging, too_long) = (hanging_joints(plan).size, long_pieces(plan).size)
  if plan.frame.joists.is_empty() { reasons.push("There are no joists yet.") }
  if hanging > 0 {
    reasons.push("{hanging.with_noun("joint hangs", "joints hang")} in the air.")
  }

  if too_long > 0 {
    reasons.push("{too_long.with_noun("piece is", "pieces are")} longer than any board available.")
  }

  reasons
}

// These give the rules in a carpenter's terms, apart from the code that they check. A joint is on a
// joist if it's within a quarter of an inch of the middle, or within an inch of a doubled one's.
spec fn is_on(joint: Joint, joist: Joist) -> Bool {
  (joint.at - joist.at).abs() <= if joist.is_doubled { 16 } else { 4 }
}

spec fn rests_on_a_joist(plan: Plan, joint: Joint) -> Bool {
  any joist in plan.frame.joists { is_on(joint, joist) }
}

spec fn are_in_line(plan: Plan, a: Joint, b: Joint) -> Bool {
  a.at == b.at or any joist in plan.frame.joists { is_on(a, joist) and is_on(b, joist) }
}

spec fn makes_a_seam(plan: Plan, joint: Joint) -> Bool {
  any other in plan.boards.joints {
    (other.row == joint.row - 1 or other.row == joint.row + 1) and are_in_line(plan, joint, other)
  }
}

// A rim's middle is ¾" in from the edge.
spec fn has_joist_at(plan: Plan, at: Int) -> Bool {
  at == 12 or at == plan.outline.width - 12 or any joist in plan.frame.joists { joist.at == at }
}

spec fn is_a_gap(plan: Plan, span: Span) -> Bool {
  has_joist_at(plan, span.from)
    and has_joist_at(plan, span.to)
    and every at in span.from + 1..span.to { not has_joist_at(plan, at) }
}
