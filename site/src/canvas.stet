// The drawing, with zoom, and with clicking and dragging for whoever has a layer to edit.
// press.stet decides what each press means.
import extra/zoomable { Zoom, Zoomable }
import ../../share/lengths { show, show_inches }
import ../../share/plan { Plan }
import ./drawing { Drawing, Layers, row_middle }
import ./plan_draft { plan_draft }
import ./pointing
import ./pointing { Spot, Thing, Tool }
import ./press { Motion, Press, is_second_finger }
import ./sheet { Sheet }

pub view Canvas(
  draft: plan_draft,
  layers: Layers,
  tool: Tool?,
  edit chosen_joist: Int?,
  edit chosen_row: Int,
) {
  var zoom = Zoom()
  var press: Press? = none
  var hover: Spot? = none
  live sheet = Sheet(draft.plan.outline)
  live shown = if @press is some(down) { down.applied_to(draft.plan) } else { draft.plan }
  live hovered = if tool is some(own) and @hover is some(spot) {
    pointing.thing_at(draft.plan, own, spot)
  } else {
    none
  }

  live offered = if tool is some(own) and @hover is some(spot) {
    pointing.new_thing(draft.plan, own, spot)
  } else {
    none
  }

  live pointed_at = if @press is some(down) {
    down.moved else down.held
  } else {
    @hovered else @offered
  }

  // A second finger ends a press, even if it misses the drawing.
  task watch_for_second_finger {
    run while @press?.is_finger() == true

    await Window.wait_for_press_outside("svg.drawing")
    @press = none
  }

  fn begin(event: PointerEvent) {
    own = tool else return
    if event.button != 0 { return }
    if @press is not none or is_second_finger(event) {
      @press = none
      return
    }

    spot = pointing.spot_of(event, @sheet)
    down = Press { start: event, spot, zoom: @zoom, held: pointing.thing_at(draft.plan, own, spot) }
    if down.is_kept_from_zoomable() { event.stop_propagation() }
    @press = down
  }

  fn follow(motion: Motion, event: PointerEvent) {
    var down = copy (@press else return)
    meaning = down.meaning(motion, event, @chosen_joist)
    if down.holds_zoom(meaning, event, draft.plan) { @zoom = down.zoom }
    match meaning {
      :nothing_new => {}
      :look => @press = none
      :drag => {
        down.drag(event, @hover, draft.plan, @sheet)
        @press = down
      }
      :drop => {
        @press = none
        drop(down)
      }
      :click => {
        @press = none
        click(down.spot, down.held)
      }
    }
  }

  fn drop(down: Press) {
    moved = down.moved else return
    draft.change(down.applied_to(draft.plan))
    choose(moved)
  }

  fn click(spot: Spot, held: Thing?) {
    own = tool else return
    if pointing.row_at(draft.plan, spot) is some(row) { @chosen_row = row }
    thing = (held else pointing.new_thing(draft.plan, own, spot)) else return
    choose(thing)
    if held is none {
      draft.change(pointing.add(draft.plan, thing))
    } else if thing is :joint(_) {
      draft.change(pointing.remove(draft.plan, thing))
    }
  }

  fn choose(thing: Thing) {
    match thing {
      :joist(joist) => @chosen_joist = joist.at
      :joint(joint) => @chosen_row = joint.row
    }
  }

  // The Zoomable keeps the pointer during a pan, so the rest of a press is heard outside it.
  <div
    class="sheet"
    class.can-add={tool is not none}
    class.can-drag={@hovered is not none}
    style.max-width="{(@sheet.shape() * 64.0).round_to(1)}vh"
    on.pointermove={follow(:moved, event)}
    on.pointerup={follow(:lifted, event)}
    on.pointercancel={@press = none}
  >
    <Zoomable label="Plan" zoom={edit @zoom}>
      <Drawing
        plan={@shown}
        layers={layers}
        on.pointerdown={begin(event)}
        on.pointermove={@hover = pointing.hover_of(event, @sheet)}
        on.pointerleave={@hover = none}
      >
        if tool is some(:joints) {
          <ChosenRow plan={@shown} row={min(@chosen_row, @shown.row_count())} unit={@sheet.unit}/>
        }
        for joist in @shown.frame.joists if @chosen_joist == Int(joist.at) key joist.at {
          <rect
            class="chosen-outline"
            x={joist.left()}
            width={joist.thickness()}
            height={@shown.outline.depth + @sheet.unit}
          />
        }
        if @pointed_at is some(thing) {
          <Pointer plan={@shown} thing={thing} unit={@sheet.unit}/>
        }
      </Drawing>
    </Zoomable>
  </div>
}

view ChosenRow(plan: Plan, row: Int, unit: Int) {
  <rect
    class="chosen-outline"
    y={plan.row_start(row)}
    width={plan.outline.width}
    height={plan.row_width(row)}
  />
  for i, piece in plan.pieces_in(row) if piece.length() > 7 * unit key i {
    <text class="measure" x={(piece.from + piece.to) / 2} y={row_middle(plan, row)}>
      {show(piece.length())}
    </text>
  }
}

// Shows what's under the pointer, or would be put there, and how far that is from the left edge.
view Pointer(plan: Plan, thing: Thing, unit: Int) {
  (at, top, bottom) = match thing {
    :joist(joist) => (joist.at, 0, Int(plan.outline.depth))
    :joint(joint) =>
      (joint.at, plan.row_start(joint.row), plan.row_start(joint.row) + plan.row_width(joint.row))
  }

  <line class="pointer" x1={at} x2={at} y1={top} y2={bottom}/>
  <text class="measure" x={at} y={top - 3 * unit / 2}>{show_inches(at)}</text>
}
