import ../../share/lengths { foot }
import ../../share/plan { joint_at, plan_of }

test "a hanging joint moves to the nearest joist, and the others stay" {
  plan = plan_of(16, 4, joists: [32, 48, 64], joints: [(1, 41), (2, 39), (3, 64)])
  expect land_hanging_joints(plan).boards.joints
    == [joint_at(1, 48), joint_at(2, 32), joint_at(3, 64)]
}

test "it goes further if the nearest would make a piece too long, or has a joint already" {
  plan = plan_of(20, 4, joists: [47, 64, 96], joints: [(1, 48), (2, 96), (2, 88)])
  expect land_hanging_joints(plan).boards.joints
    == [joint_at(1, 64), joint_at(2, 64), joint_at(2, 96)]
}

test "it stays if there's nowhere to go" {
  plan = plan_of(16, 4, joists: each([], [3]), joints: [(1, 41)])
  expect land_hanging_joints(plan) == plan
}

test "wider boards make fewer rows, and the joints in the rest go" {
  plan = plan_of(16, 4, joints: [(7, 48), (8, 48)])
  expect with_boards(plan, Boards { ..plan.boards, width: :wide }).boards.joints
    == [joint_at(7, 48)]
}

test "the last length can't be taken away" {
  expect toggle_length([12 * foot], 8 * foot) == some([8 * foot, 12 * foot])
  expect toggle_length([12 * foot], 12 * foot) is none
}
