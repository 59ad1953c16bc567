// The drawing, with zoom, and with clicking and dragging for whoever has a layer to edit.
import extra/zoomable { Zoom, Zoomable }
import ../../share/flaws
import ../../share/lengths { show, show_inches }
import ../../share/plan { Plan }
import ./drawing { Drawing, Layers, row_middle }
import ./plan_draft { plan_draft }
import ./pointing
import ./pointing { Spot, Thing, Tool }
import ./sheet { Sheet }

// A pointer that's down. `held` is what it came down on, and `moved` is where that has got to.
data Press { spot: Spot, client_x: F64, client_y: F64, held: Thing?, moved: Thing? = none }

// A press that strays by fewer pixels than this is a click.
const click_slack = 5.0

fn Press.has_strayed(self, event: PointerEvent) -> Bool {
  (event.client_x - @client_x).abs() + (event.client_y - @client_y).abs() >= click_slack
}

fn is_possible(plan: Plan) -> Bool { flaws.first_flaw(plan) is none }

pub view Canvas(
  draft: plan_draft,
  layers: Layers,
  tool: Tool?,
  edit chosen_joist: Int?,
  edit chosen_row: Int,
) {
  var zoom = Zoom()
  var press: Press? = none
  var hover: Spot? = none
  live sheet = Sheet(draft.plan.outline)
  live shown = if @press is some(Press { held: some(from), moved: some(to), .. }) {
    pointing.add(pointing.remove(draft.plan, from), to)
  } else {
    draft.plan
  }

  live hovered = if tool is some(own) and @hover is some(spot) {
    pointing.thing_at(draft.plan, own, spot)
  } else {
    none
  }

  live offered = if tool is some(own) and @hover is some(spot) {
    pointing.new_thing(draft.plan, own, spot)
  } else {
    none
  }

  live pointed_at = if @press is some(down) {
    down.moved else down.held
  } else {
    @hovered else @offered
  }

  fn begin(event: PointerEvent) {
    own = tool else return
    if event.button != 0 { return }

    // A second finger makes it a pinch, so neither one is a click.
    if @press.take() is not none { return }
    spot = pointing.spot_of(event, @sheet)
    held = pointing.thing_at(draft.plan, own, spot)
    @press = Press { spot, client_x: event.client_x, client_y: event.client_y, held }

    // Otherwise the frame would take this for a pan, or for half of a double click.
    if held is not none or (@zoom.scale == 1.0 and not event.touch) { event.stop_propagation() }
  }

  fn follow(event: PointerEvent) {
    spot = pointing.spot_of(event, @sheet)
    @hover = if event.touch { none } else { spot }
    down = copy (@press else return)
    held = down.held else return
    if down.moved is none and not down.has_strayed(event) { return }
    moved = pointing.dragged(draft.plan, held, spot)
    if moved != down.moved and is_possible(pointing.add(pointing.remove(draft.plan, held), moved)) {
      @press = Press { ..down, moved }
    }
  }

  fn finish(event: PointerEvent) {
    dropped = copy @shown
    down = @press.take() else return
    if down.moved is some(moved) {
      draft.change(dropped)
      choose(moved)
    } else if not down.has_strayed(event) {
      click(down.spot, down.held)
    }
  }

  fn click(spot: Spot, held: Thing?) {
    own = tool else return
    if pointing.row_at(draft.plan, spot) is some(row) { @chosen_row = row }
    thing = (held else pointing.new_thing(draft.plan, own, spot)) else return
    choose(thing)
    if held is none {
      draft.change(pointing.add(draft.plan, thing))
    } else if thing is :joint(_) {
      draft.change(pointing.remove(draft.plan, thing))
    }
  }

  fn choose(thing: Thing) {
    match thing {
      :joist(joist) => @chosen_joist = joist.at
      :joint(joint) => @chosen_row = joint.row
    }
  }

  // The frame keeps the pointer during a pan, so the end of a press is heard outside it.
  <div
    class="sheet"
    class.can-add={tool is not none}
    class.can-drag={@hovered is not none}
    style.max-width="{(@sheet.shape() * 64.0).round_to(1)}vh"
    on.pointerup={finish(event)}
    on.pointercancel={@press = none}
  >
    <Zoomable label="Plan" zoom={edit @zoom}>
      <Drawing
        plan={@shown}
        layers={layers}
        on.pointerdown={begin(event)}
        on.pointermove={follow(event)}
        on.pointerleave={@hover = none}
      >
        if tool is some(:joints) {
          <ChosenRow plan={@shown} row={min(@chosen_row, @shown.row_count())} unit={@sheet.unit}/>
        }
        for joist in @shown.frame.joists if @chosen_joist == Int(joist.at) key joist.at {
          <rect
            class="chosen-outline"
            x={joist.left()}
            width={joist.thickness()}
            height={@shown.outline.depth + @sheet.unit}
          />
        }
        if @pointed_at is some(thing) {
          <Pointer plan={@shown} thing={thing} unit={@sheet.unit}/>
        }
      </Drawing>
    </Zoomable>
  </div>
}

view ChosenRow(plan: Plan, row: Int, unit: Int) {
  <rect
    class="chosen-outline"
    y={plan.row_start(row)}
    width={plan.outline.width}
    height={plan.row_width(row)}
  />
  for i, piece in plan.pieces_in(row) if piece.length() > 7 * unit key i {
    <text class="measure" x={(piece.from + piece.to) / 2} y={row_middle(plan, row)}>
      {show(piece.length())}
    </text>
  }
}

// Shows what's under the pointer, or would be put there, and how far that is from the left edge.
view Pointer(plan: Plan, thing: Thing, unit: Int) {
  (at, top, bottom) = match thing {
    :joist(joist) => (joist.at, 0, Int(plan.outline.depth))
    :joint(joint) =>
      (joint.at, plan.row_start(joint.row), plan.row_start(joint.row) + plan.row_width(joint.row))
  }

  <line class="pointer" x1={at} x2={at} y1={top} y2={bottom}/>
  <text class="measure" x={at} y={top - 3 * unit / 2}>{show_inches(at)}</text>
}
