import ../../share/lengths { inch }
import ../../share/plan { Joist, joint_at, plan_of }

const joist = Thing.joist(Joist { at: 48 * inch })

fn press_on(held: Thing?, is_finger: Bool, inches: Int = 48) -> Press {
  Press {
    start: PointerEvent { touch: is_finger, width: 1_000.0 },
    spot: Spot { x: inches * inch, y: 0, reach: 4 * inch },
    zoom: Zoom(),
    held,
  }
}

// The press's own pointer, some pixels from where it came down.
fn Press.at(self, across: F64, down: F64) -> PointerEvent {
  PointerEvent { ..@start, client_x: across, client_y: down }
}

test "a press is a click until it strays by five pixels" {
  press = press_on(each(some(joist), none), is_finger: each(false, true))
  expect press.meaning(:moved, press.at(2.0, -2.0), none) is :nothing_new
  expect press.meaning(:lifted, press.at(2.0, -2.0), none) is :click
  expect press.meaning(:lifted, press.at(3.0, -2.0), none) is not :click
}

test "a mouse drags what it holds in any direction, and otherwise looks around" {
  (holding, empty) = (press_on(joist, is_finger: false), press_on(none, is_finger: false))
  event = each(holding.at(20.0, 0.0), holding.at(0.0, 20.0))
  expect holding.meaning(:moved, event, none) is :drag
  expect empty.meaning(:moved, event, none) is :look
  expect holding.meaning(:moved, PointerEvent { ..event, id: 2 }, none) is :nothing_new
}

test "a finger drags only the chosen joist or a joint within its reach" {
  press = press_on(joist, is_finger: true)
  event = press.at(20.0, 0.0)
  expect press.meaning(:moved, event, 48 * inch) is :drag
  expect press.meaning(:moved, event, each(none, some(64 * inch))) is :look

  joint = Thing.joint(joint_at(1, 48))
  expect press_on(joint, is_finger: true, inches: 52).meaning(:moved, event, none) is :drag
  expect press_on(joint, is_finger: true, inches: 53).meaning(:moved, event, none) is :look
}

test "a finger's drag lasts until it's as far up or down as it has been to either side" {
  plan = plan_of(20, 4, joists: [48])
  var press = press_on(joist, is_finger: true)
  expect press.meaning(:moved, press.at(20.0, 20.0), 48 * inch) is :look
  press.drag(press.at(300.0, 0.0), none, plan, Sheet(plan.outline))
  expect press.meaning(:moved, press.at(0.0, 299.0), 48 * inch) is :drag
  expect press.meaning(:moved, press.at(0.0, -300.0), 48 * inch) is :look
  expect press.meaning(:lifted, press.at(0.0, 0.0), 48 * inch) is :drop
}
