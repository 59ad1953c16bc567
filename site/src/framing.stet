// The framer's changes to a draft. Each gives a new plan, which the draft then tests for flaws.
import ../../share/checks
import ../../share/flaws
import ../../share/plan { Frame, Joist, Plan, joist_thickness }

fn with_joists(plan: Plan, joists: [Joist]) -> Plan {
  Plan { ..plan, frame: Frame { joists: joists.sorted_by(joist => joist.at) } }
}

pub fn add(plan: Plan, joist: Joist) -> Plan { with_joists(plan, plan.frame.joists + [joist]) }

pub fn remove(plan: Plan, joist: Joist) -> Plan {
  with_joists(plan, plan.frame.joists.filter(other => other != joist))
}

pub fn swap(plan: Plan, from: Joist, to: Joist) -> Plan { add(remove(plan, from), to) }

pub table Origin | label: Str {
  left           | "Left edge"
  middle         | "Middle"
  right          | "Right edge"
}

// Replaces all the joists with ones that are `spacing` apart, measured from `origin`.
pub fn space_evenly(plan: Plan, spacing: Int, origin: Origin) -> Plan {
  require spacing >= 4 * joist_thickness

  width = plan.outline.width
  anchor = match origin {
    :left => 0
    :middle => width / 2
    :right => Int(width)
  }

  // A joist that would cut into a rim is moved to stand beside it, so that no span is too wide.
  (rim_middle, beside_rim) = (joist_thickness / 2, 3 * joist_thickness / 2)
  var joists = List<Joist>(), at = anchor % spacing
  while at < width - rim_middle {
    if at > rim_middle {
      joists.push(Joist { at: at.clamp(beside_rim, width - beside_rim) })
    }

    at += spacing
  }

  with_joists(plan, joists)
}

// Adds a joist under each hanging joint, where there's room for one.
pub fn support_hanging_joints(plan: Plan) -> Plan {
  var supported = copy plan
  for joint in checks.hanging_joints(plan) {
    if checks.is_supported(supported, joint) { continue }
    tried = add(supported, Joist { at: joint.at })
    if flaws.frame_flaw(tried) is none { supported = tried }
  }

  supported
}
