// A press on the drawing, by a mouse or a finger. `Press.meaning` says whether it's a click, a drag
// or a look around. Looking around is the Zoomable's job, and never changes a draft.
import browser
import extra/zoomable { Zoom }
import ../../share/flaws
import ../../share/plan { Plan }
import ./pointing
import ./pointing { Spot, Thing }
import ./sheet { Sheet }

// A pointer that's down. `held` is what it came down on, and `moved` is where that has got to.
pub data Press {
  start: PointerEvent,
  spot: Spot,
  zoom: Zoom,  // as it was at the start
  held: Thing?,
  moved: Thing? = none,
  farthest_across: F64 = 0.0,  // in pixels, either way
}

pub type Motion = moved | lifted

pub type Meaning =
  | nothing_new
  | click
  | drag
  | drop  // A drag has ended.
  | look  // This is for good, so whatever the press had moved goes back.

// A mouse drags whatever it came down on. A finger is always near something, so it also has to be
// aimed at that, and be going sideways.
pub fn Press.meaning(self, motion: Motion, event: PointerEvent, chosen_joist: Int?) -> Meaning {
  is_still = @moved is none and not @has_strayed(event)
  if motion is :lifted {
    return if is_still { :click } else { :drop }
  }

  if is_still or event.id != @start.id { return :nothing_new }

  held = @held else return :look
  if not @is_finger() { return :drag }
  if is_aimed_at(held, @spot, chosen_joist) and @is_sideways(event) { :drag } else { :look }
}

// A second finger makes it a pinch, so both are looking around. This is whether another was already
// down, anywhere on the screen.
pub fn is_second_finger(event: PointerEvent) -> Bool {
  event.touch and browser.event_of(event.handle)?.as<browser.PointerEvent>()?.is_primary == false
}

pub fn Press.is_finger(self) -> Bool { @start.touch }

// A press that strays by fewer pixels than this is a click.
const click_slack = 5.0

fn Press.has_strayed(self, event: PointerEvent) -> Bool {
  (across, up_or_down) = @offset_of(event)
  across.abs() + up_or_down.abs() >= click_slack
}

fn is_aimed_at(thing: Thing, spot: Spot, chosen_joist: Int?) -> Bool {
  match thing {
    :joist(joist) => chosen_joist == Int(joist.at)
    :joint(joint) => (joint.at - spot.x).abs() <= spot.reach
  }
}

// A swipe is sideways until it's as far up or down as it has been to either side.
fn Press.is_sideways(self, event: PointerEvent) -> Bool {
  (across, up_or_down) = @offset_of(event)
  max(@farthest_across, across.abs()) > up_or_down.abs()
}

fn Press.offset_of(self, event: PointerEvent) -> (F64, F64) {
  (event.client_x - @start.client_x, event.client_y - @start.client_y)
}

// Takes what's held along with the pointer, unless it can't go there. `hover` is where the mouse
// is.
pub fn Press.drag(edit self, event: PointerEvent, hover: Spot?, plan: Plan, sheet: Sheet) {
  held = @held else panic("a press that holds nothing isn't a drag")
  (across, up_or_down) = @offset_of(event)
  @farthest_across = max(@farthest_across, across.abs())

  // The Zoomable keeps a finger's events, so they aren't measured from the drawing.
  reached = PointerEvent { ..@start, x: @start.x + across, y: @start.y + up_or_down }
  spot = if @is_finger() { pointing.spot_of(reached, sheet) } else { hover else @spot }
  moved = pointing.dragged(plan, held, spot)
  if moved != @moved and flaws.first_flaw(pointing.swap(plan, held, moved)) is none {
    @moved = moved
  }
}

// The plan as it would be if the press ended now.
pub fn Press.applied_to(self, plan: Plan) -> Plan {
  if (@held, @moved) is (some(from), some(to)) { pointing.swap(plan, from, to) } else { plan }
}

// The Zoomable would take a drag for a pan, and two clicks for a call to zoom. So a mouse's press
// is kept from it, unless that may be a pan.
pub fn Press.is_kept_from_zoomable(self) -> Bool {
  not @is_finger() and (@held is not none or @zoom.scale == 1.0)
}

// It has to hear every finger, though, since any of them may go on to pan or pinch. So where a
// finger is editing the deck, the zoom is held at what it was.
pub fn Press.holds_zoom(self, meaning: Meaning, event: PointerEvent, plan: Plan) -> Bool {
  event.touch and match meaning {
    :drag => true
    :click | :drop => pointing.is_on_deck(plan, @spot)
    :nothing_new | :look => false
  }
}
