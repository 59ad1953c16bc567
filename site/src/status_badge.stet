import ../../share/checks
import ../../share/plan { Plan }

// How far along a saved plan is.
pub view StatusBadge(plan: Plan, is_approved: Bool) {
  if is_approved {
    <span class="badge success">"Approved"</span>
  } else if plan.frame.joists.is_empty() {
    <span class="badge">"Needs joists"</span>
  } else if not checks.hanging_joints(plan).is_empty() {
    <span class="badge danger">"Joints hanging"</span>
  } else if not checks.is_ready(plan) {
    <span class="badge">"Needs boards"</span>
  } else {
    <span class="badge warning">"Awaiting approval"</span>
  }
}
