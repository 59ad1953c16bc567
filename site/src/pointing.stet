// Works out what a pointer on the drawing is at, and where it would put a joist or a joint.
import ../../share/checks
import ../../share/lengths { inch }
import ../../share/plan { Joint, Joist, Plan, Position, RowNumber }
import ./finishing
import ./framing
import ./sheet { Sheet }

// A point in the plan's measure. Anything within `reach` of it counts as being pointed at.
pub data Spot { x: Int, y: Int, reach: Int, snaps: Bool = true }

pub type Tool = joists | joints

// Something that can be picked up, or put down.
pub type Thing = joist(Joist) | joint(Joint)

// The event has to be the drawing's own, since it's measured from that.
pub fn spot_of(event: PointerEvent, sheet: Sheet) -> Spot {
  scale = F64(sheet.width) / max(event.width, 1.0)
  Spot {
    x: sheet.left + whole(event.x * scale),
    y: sheet.top + whole(event.y * scale),
    reach: whole(scale * if event.touch { 14.0 } else { 8.0 }),
    snaps: not event.alt,
  }
}

// Only a mouse hovers.
pub fn hover_of(event: PointerEvent, sheet: Sheet) -> Spot? {
  if event.touch { none } else { spot_of(event, sheet) }
}

fn whole(number: F64) -> Int { number.round().to_int_clamped(-1_000_000, 1_000_000) }

pub fn row_at(plan: Plan, spot: Spot) -> RowNumber? {
  if not (0 <= spot.y < plan.outline.depth) { return none }
  RowNumber.of(min(spot.y / plan.boards.pitch() + 1, plan.row_count()))
}

pub fn is_on_deck(plan: Plan, spot: Spot) -> Bool {
  row_at(plan, spot) is not none and 0 < spot.x < plan.outline.width
}

// A click that would put a joint where there's one already means that one.
pub fn thing_at(plan: Plan, tool: Tool, spot: Spot) -> Thing? {
  row = try row_at(plan, spot)
  match tool {
    :joists => {
      nearest = try plan.frame.joists.min_by(joist => (joist.at - spot.x).abs())
      if nearest.left() - spot.reach <= spot.x <= nearest.right() + spot.reach {
        :joist(nearest)
      } else {
        none
      }
    }
    :joints => {
      // Beside the deck are the rows' numbers, and a click on a joint would take it out.
      if not is_on_deck(plan, spot) { return none }
      nearest = try plan.boards.joints
        .filter(joint => joint.row == row)
        .min_by(joint => (joint.at - spot.x).abs())
      is_meant = (nearest.at - spot.x).abs() <= spot.reach or nearest.at == joint_place(plan, spot)
      if is_meant { :joint(nearest) } else { none }
    }
  }
}

// What a click here would add.
pub fn new_thing(plan: Plan, tool: Tool, spot: Spot) -> Thing? {
  row = try row_at(plan, spot)
  if not is_on_deck(plan, spot) { return none }
  match tool {
    :joists => :joist(Joist { at: joist_place(plan, spot) })
    :joints => :joint(Joint { row, at: joint_place(plan, spot) })
  }
}

// A joint stays in its row.
pub fn dragged(plan: Plan, thing: Thing, spot: Spot) -> Thing {
  match thing {
    :joist(joist) => :joist(Joist { ..joist, at: joist_place(plan, spot) })
    :joint(joint) => :joint(Joint { ..joint, at: joint_place(plan, spot) })
  }
}

pub fn add(plan: Plan, thing: Thing) -> Plan {
  match thing {
    :joist(joist) => framing.add(plan, joist)
    :joint(joint) => finishing.add(plan, joint)
  }
}

pub fn remove(plan: Plan, thing: Thing) -> Plan {
  match thing {
    :joist(joist) => framing.remove(plan, joist)
    :joint(joint) => finishing.remove(plan, joint)
  }
}

pub fn swap(plan: Plan, from: Thing, to: Thing) -> Plan { add(remove(plan, from), to) }

// Each layer is drawn toward the other: a joist to a joint that it's nearly under, and a joint to
// the nearest joist.
fn joist_place(plan: Plan, spot: Spot) -> Position {
  snapped(plan, spot, plan.boards.joints.map(joint => joint.at), spot.reach)
}

fn joint_place(plan: Plan, spot: Spot) -> Position {
  snapped(plan, spot, plan.frame.joists.map(joist => joist.at), checks.widest_spacing / 2)
}

fn snapped(plan: Plan, spot: Spot, targets: [Position], within: Int) -> Position {
  nearest = targets.min_by(at => (at - spot.x).abs())
  if spot.snaps and nearest is some(at) and (at - spot.x).abs() <= within { return at }
  ((spot.x + inch / 2) / inch * inch).clamp(0, plan.outline.width)
}
