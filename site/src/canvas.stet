// The drawing, with zoom, and with clicking and dragging for whoever has a layer to edit.
import browser
import extra/zoomable { Zoom, Zoomable }
import ../../share/flaws
import ../../share/lengths { show, show_inches }
import ../../share/plan { Plan }
import ./drawing { Drawing, Layers, row_middle }
import ./plan_draft { plan_draft }
import ./pointing
import ./pointing { Spot, Thing, Tool }
import ./sheet { Sheet }

// A pointer that's down. `held` is what it came down on, and `moved` is where that has got to.
data Press {
  start: PointerEvent,
  spot: Spot,
  zoom: Zoom,
  held: Thing?,
  moved: Thing? = none,
  farthest_across: F64 = 0.0,  // in pixels, either way
}

// A press that strays by fewer pixels than this is a click.
const click_slack = 5.0

fn Press.offset_of(self, event: PointerEvent) -> (F64, F64) {
  (event.client_x - @start.client_x, event.client_y - @start.client_y)
}

fn Press.has_strayed(self, event: PointerEvent) -> Bool {
  (across, up_or_down) = @offset_of(event)
  across.abs() + up_or_down.abs() >= click_slack
}

// Where a finger has got to. The frame keeps it, so its events aren't measured from the drawing.
fn Press.spot_of(self, event: PointerEvent, sheet: Sheet) -> Spot {
  (across, up_or_down) = @offset_of(event)
  pointing.spot_of(PointerEvent { ..@start, x: @start.x + across, y: @start.y + up_or_down }, sheet)
}

// Whether another finger was already down, anywhere on the screen.
fn is_extra_finger(event: PointerEvent) -> Bool {
  event.touch and browser.event_of(event.handle)?.as<browser.PointerEvent>()?.is_primary == false
}

fn is_possible(plan: Plan) -> Bool { flaws.first_flaw(plan) is none }

pub view Canvas(
  draft: plan_draft,
  layers: Layers,
  tool: Tool?,
  edit chosen_joist: Int?,
  edit chosen_row: Int,
) {
  var zoom = Zoom()
  var press: Press? = none
  var hover: Spot? = none
  live sheet = Sheet(draft.plan.outline)
  live shown = if @press is some(Press { held: some(from), moved: some(to), .. }) {
    pointing.add(pointing.remove(draft.plan, from), to)
  } else {
    draft.plan
  }

  live hovered = if tool is some(own) and @hover is some(spot) {
    pointing.thing_at(draft.plan, own, spot)
  } else {
    none
  }

  live offered = if tool is some(own) and @hover is some(spot) {
    pointing.new_thing(draft.plan, own, spot)
  } else {
    none
  }

  live pointed_at = if @press is some(down) {
    down.moved else down.held
  } else {
    @hovered else @offered
  }

  // A second finger ends a press, even if it misses the drawing.
  task watch_for_second_finger {
    run while @press?.start.touch == true

    await Window.wait_for_press_outside("svg.drawing")
    @press = none
  }

  fn begin(event: PointerEvent) {
    own = tool else return
    if event.button != 0 { return }

    // A second finger makes it a pinch, so neither one is a click or a drag.
    if @press.take() is not none or is_extra_finger(event) { return }
    spot = pointing.spot_of(event, @sheet)
    held = pointing.thing_at(draft.plan, own, spot)
    @press = Press { start: event, spot, zoom: @zoom, held }

    // Otherwise the frame would take this for a pan, or for half of a double click. It has to hear
    // of every finger, though, since any of them may go on to pan or pinch.
    if not event.touch and (held is not none or @zoom.scale == 1.0) { event.stop_propagation() }
  }

  // A press that strays is a drag, or else it's left to the frame for good.
  fn follow(event: PointerEvent) {
    var down = copy (@press else return)
    if event.id != down.start.id or (down.moved is none and not down.has_strayed(event)) { return }
    @press = none
    held = down.held else return
    if event.touch {
      (across, up_or_down) = down.offset_of(event)
      down.farthest_across = max(down.farthest_across, across.abs())
      is_sideways = down.farthest_across > up_or_down.abs()
      if not is_sideways or not pointing.finger_may_drag(held, down.spot, @chosen_joist) { return }
      @zoom = down.zoom  // The frame has just panned with it.
    }

    spot = if event.touch { down.spot_of(event, @sheet) } else { @hover else down.spot }
    moved = pointing.dragged(draft.plan, held, spot)
    if moved != down.moved and is_possible(pointing.add(pointing.remove(draft.plan, held), moved)) {
      down.moved = moved
    }

    @press = down
  }

  fn finish(event: PointerEvent) {
    dropped = copy @shown
    down = @press.take() else return

    // Two quick taps on the deck are two clicks, though the frame has just zoomed for them.
    if event.touch and pointing.is_on_deck(draft.plan, down.spot) { @zoom = down.zoom }
    if down.moved is some(moved) {
      draft.change(dropped)
      choose(moved)
    } else if not down.has_strayed(event) {
      click(down.spot, down.held)
    }
  }

  fn click(spot: Spot, held: Thing?) {
    own = tool else return
    if pointing.row_at(draft.plan, spot) is some(row) { @chosen_row = row }
    thing = (held else pointing.new_thing(draft.plan, own, spot)) else return
    choose(thing)
    if held is none {
      draft.change(pointing.add(draft.plan, thing))
    } else if thing is :joint(_) {
      draft.change(pointing.remove(draft.plan, thing))
    }
  }

  fn choose(thing: Thing) {
    match thing {
      :joist(joist) => @chosen_joist = joist.at
      :joint(joint) => @chosen_row = joint.row
    }
  }

  // The frame keeps the pointer during a pan, so the rest of a press is heard outside it.
  <div
    class="sheet"
    class.can-add={tool is not none}
    class.can-drag={@hovered is not none}
    style.max-width="{(@sheet.shape() * 64.0).round_to(1)}vh"
    on.pointermove={follow(event)}
    on.pointerup={finish(event)}
    on.pointercancel={@press = none}
  >
    <Zoomable label="Plan" zoom={edit @zoom}>
      <Drawing
        plan={@shown}
        layers={layers}
        on.pointerdown={begin(event)}
        on.pointermove={@hover = if event.touch { none } else { pointing.spot_of(event, @sheet) }}
        on.pointerleave={@hover = none}
      >
        if tool is some(:joints) {
          <ChosenRow plan={@shown} row={min(@chosen_row, @shown.row_count())} unit={@sheet.unit}/>
        }
        for joist in @shown.frame.joists if @chosen_joist == Int(joist.at) key joist.at {
          <rect
            class="chosen-outline"
            x={joist.left()}
            width={joist.thickness()}
            height={@shown.outline.depth + @sheet.unit}
          />
        }
        if @pointed_at is some(thing) {
          <Pointer plan={@shown} thing={thing} unit={@sheet.unit}/>
        }
      </Drawing>
    </Zoomable>
  </div>
}

view ChosenRow(plan: Plan, row: Int, unit: Int) {
  <rect
    class="chosen-outline"
    y={plan.row_start(row)}
    width={plan.outline.width}
    height={plan.row_width(row)}
  />
  for i, piece in plan.pieces_in(row) if piece.length() > 7 * unit key i {
    <text class="measure" x={(piece.from + piece.to) / 2} y={row_middle(plan, row)}>
      {show(piece.length())}
    </text>
  }
}

// Shows what's under the pointer, or would be put there, and how far that is from the left edge.
view Pointer(plan: Plan, thing: Thing, unit: Int) {
  (at, top, bottom) = match thing {
    :joist(joist) => (joist.at, 0, Int(plan.outline.depth))
    :joint(joint) =>
      (joint.at, plan.row_start(joint.row), plan.row_start(joint.row) + plan.row_width(joint.row))
  }

  <line class="pointer" x1={at} x2={at} y1={top} y2={bottom}/>
  <text class="measure" x={at} y={top - 3 * unit / 2}>{show_inches(at)}</text>
}
