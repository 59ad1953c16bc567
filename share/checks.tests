import ./plan { joint_at, plan_of }

test "a joint hangs unless both of its ends have half an inch of joist" {
  var plan = plan_of(10, 4)
  plan.frame.joists = [Joist { at: 500 }, Joist { at: 1000, is_doubled: true }]
  positions: List<Int> = [495, 496, 504, 505, 983, 984, 1016, 1017]
  plan.boards.joints = List.filled_by(8, i => Joint { row: i + 1, at: positions[i] })
  expect hanging_joints(plan).map(joint => Int(joint.at)) == [495, 505, 983, 1017]
}

test "joints line up only with the next row's" {
  plan = plan_of(10, 4, joints: [(1, 48), (2, 48), (2, 96), (4, 96), (5, 64), (6, 65), (9, 48)])
  expect lined_up_joints(plan) == [joint_at(1, 48), joint_at(2, 48)]
}

test "joints on the same joist line up, even a little apart" {
  var plan = plan_of(10, 4, joists: [48], joints: [(1, 47), (2, 49)])
  expect lined_up_joints(plan).is_empty()
  plan.frame.joists[0].is_doubled = true
  expect lined_up_joints(plan).size == 2
}

test "a piece may be just as long as the longest board" {
  plan = plan_of(20, 4, joints: List.filled_by(9, i => (i + 1, if i == 4 { 193 } else { 192 })))
  expect long_pieces(plan) == [Piece { row: 5, from: 0, to: 193 * inch }]
}

test "a span is wide if it's over 24 inches, even beside a rim" {
  expect wide_spans(plan_of(8, 4, joists: [72, 24, 48])).is_empty()
  expect wide_spans(plan_of(8, 4, joists: [24, 49, 70]))
    == [Span { from: 24 * inch, to: 49 * inch }, Span { from: 70 * inch, to: 96 * inch - 12 }]
}

test "lined-up joints and wide spans don't stop an approval, but the rest do" {
  expect is_ready(plan_of(16, 4, joists: [48], joints: [(1, 48), (2, 48)]))
  expect not is_ready(plan_of(16, 4))
  expect not is_ready(plan_of(16, 4, joists: [48], joints: [(1, 48), (9, 49)]))
  expect not is_ready(plan_of(17, 4, joists: [48], joints: [(1, 48)]))
}

// Stet stops a test after a fixed number of steps, so this fails if the marks get much slower.
test "a crowded deck can be marked again and again, as it is during a drag" {
  var plan = plan_of(60, 60)
  plan.frame.joists = List.filled_by(200, i => Joist { at: 50 + 56 * i })
  for row in 1..=21 {
    for i in 0..116 {
      plan.boards.joints.push(Joint { row, at: 100 + 97 * i + row % 2 * 48 })
    }
  }

  for _ in 0..30 { expect lined_up_joints(plan).is_empty() }
}
