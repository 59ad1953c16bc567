import ./plan { plan_of }

fn explained(plan: Plan) -> Text { first_flaw(plan)?.explanation() else "" }

test "a joist may touch the rim or another joist, but not overlap it" {
  var plan = plan_of(10, 4)
  plan.frame.joists = [Joist { at: 36 }, Joist { at: 60 }, Joist { at: 1872, is_doubled: true }]
  expect first_flaw(plan) is none
  plan.frame.joists[1].at = 59
  expect explained(plan) == `The joists at 2¼" and 3 11/16" would overlap.`
  plan.frame.joists = [each(Joist { at: 35 }, Joist { at: 1873, is_doubled: true })]
  expect first_flaw(plan) is some(:joist_outside(_))
}

test "a joint has to be on the deck, and leave pieces of at least six inches" {
  expect first_flaw(plan_of(10, 4, joints: [(1, 6), (1, 12), (9, 114)])) is none
  expect explained(plan_of(10, 4, joints: [(2, 60), (2, each(60, 65, 5, 115, 120))]))
    == `Row 2 would have a piece under 6" long.`
  expect explained(plan_of(10, 4, joints: [(2, 130)]))
    == `The joint at 130" in row 2 would be off the deck.`
  expect explained(plan_of(10, 4, joints: [(10, 60)]))
    == "There would be a joint in row 10, which is off the deck."
}

test "a plan can't be of any size" {
  expect first_flaw(plan_of(60, 60, joists: List.filled_by(201, i => 4 + 3 * i)))
    is some(:too_many_joists)
  joints = List.filled_by(2501, i => (i / 25 + 1, (i % 25 + 1) * 12))
  expect first_flaw(plan_of(60, 60, joints: joints)) is some(:too_many_joints)
  expect first_flaw(plan_of(60, 60, joints: joints[1..])) is none
}
