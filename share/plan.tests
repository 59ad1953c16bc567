// A plan from whole numbers: the sides in feet, and the joists and joints in inches.
pub fn plan_of(width: Int, depth: Int, joists: [Int] = [], joints: [(Int, Int)] = []) -> Plan {
  Plan {
    outline: Outline { width: width * foot, depth: depth * foot },
    frame: Frame { joists: joists.map(at => Joist { at: at * inch }) },
    boards: Boards { joints: joints.map(((row, at)) => joint_at(row, at)) },
  }
}

// Where the first `count` joists are from the left edge, in inches.
pub fn joists_every(inches: Int, count: Size) -> List<Int> {
  List.filled_by(count, i => inches * (i + 1))
}

// It's 12' by 8', with 8 joists, 17 rows, no joints and only 12' boards.
pub fn porch() -> Plan {
  Plan { ..plan_of(12, 8, joists: joists_every(16, 8)), boards: Boards { stock: [12 * foot] } }
}

pub fn joint_at(row: Int, inches: Int) -> Joint { Joint { row, at: inches * inch } }

test "a row's pieces run from edge to edge, whatever order its joints are in" {
  plan = plan_of(20, 4, joints: [(2, 192), (1, 100), (2, 48)])
  expect plan.pieces_in(2).map(piece => piece.length()) == [4 * foot, 12 * foot, 4 * foot]
  expect plan.pieces_in(3) == [Piece { row: 3, from: 0, to: 20 * foot }]
  expect plan.pieces().size == 12
}

test "the last row is ripped to fit" {
  // Eight rows of 5½" with their gaps of 3/16" come to 45½".
  plan = plan_of(20, 4)
  expect plan.row_count() == 9
  expect plan.row_width(8) == 88 and plan.row_width(9) == 40
}

test "the rows cover the depth, without a sliver" (depth: Side, width: BoardWidth, gap: Gap) {
  plan = Plan { outline: Outline { width: 20 * foot, depth }, boards: Boards { width, gap } }
  last = plan.row_count()
  uncovered = depth - plan.row_start(last) - plan.row_width(last)
  expect plan.row_width(last) >= inch and 0 <= uncovered < inch + gap.length
}
