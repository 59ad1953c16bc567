// Draws a plan from above, with its joists, its boards and a mark on each thing that's wrong.
import ../../share/checks
import ../../share/lengths { inch, show, show_inches }
import ../../share/plan { Joint, Piece, Plan }
import ./sheet { Sheet }

pub table Layers | label: Str {
  both           | "Both"
  boards         | "Boards"
  joists         | "Joists"
}

// Its children are drawn on top.
pub view Drawing(plan: Plan, layers: Layers, children: view(), ...svg) {
  live sheet = Sheet(plan.outline)

  <svg
    class="drawing show-{layers.name} wood-{plan.boards.wood.name}"
    viewBox="{@sheet.left} {@sheet.top} {@sheet.width} {@sheet.height}"
    font-size={@sheet.unit * 3 / 2}
    role="img"
    aria-label="The deck from above"
    ...
  >
    <Margins plan={plan} unit={@sheet.unit}/>
    <BoardLayer plan={plan}/>
    <JoistLayer plan={plan} overhang={@sheet.unit}/>
    <Seams plan={plan}/>
    <JoistLabels plan={plan} unit={@sheet.unit}/>
    <Marks plan={plan} unit={@sheet.unit}/>
    children()
  </svg>
}

pub view Thumbnail(plan: Plan) {
  <svg
    class="drawing thumbnail wood-{plan.boards.wood.name}"
    viewBox="0 0 {plan.outline.width} {plan.outline.depth}"
    aria-hidden="true"
  >
    <BoardLayer plan={plan}/>
    <Seams plan={plan}/>
  </svg>
}

pub fn row_middle(plan: Plan, row: Int) -> Int { plan.row_start(row) + plan.row_width(row) / 2 }

// No two boards are quite the same color, and that's what makes a pattern show.
fn shade(piece: Piece) -> Int {
  (piece.row * piece.row * 7 + piece.row * 3 + piece.from / 37 * 11) % 13 % 5
}

view BoardLayer(plan: Plan) {
  <g class="boards">
    <rect class="ground" width={plan.outline.width} height={plan.outline.depth}/>
    for i, piece in plan.pieces() key i {
      <rect
        class="piece shade-{shade(piece)}"
        x={piece.from}
        y={plan.row_start(piece.row)}
        width={piece.length()}
        height={plan.row_width(piece.row)}
      />
    }
  </g>
}

view Seams(plan: Plan) {
  <g class="seams">
    for i, joint in plan.boards.joints key i {
      top = plan.row_start(joint.row)
      <line x1={joint.at} x2={joint.at} y1={top} y2={top + plan.row_width(joint.row)}/>
    }
  </g>
}

// The joists are drawn a little too long, so that they can be followed under the boards.
view JoistLayer(plan: Plan, overhang: Int) {
  <g class="joists">
    for i, joist in plan.outline.rim_joists() key i {
      <rect class="rim" x={joist.left()} width={joist.thickness()} height={plan.outline.depth}/>
    }
    for i, joist in plan.frame.joists key i {
      <rect
        class="joist"
        x={joist.left()}
        width={joist.thickness()}
        height={plan.outline.depth + overhang}
      />
    }
  </g>
}

// A label is left out if it would run into the one before.
view JoistLabels(plan: Plan, unit: Int) {
  live labeled = spread_out(plan.frame.joists.map(joist => Int(joist.at)), unit)

  <g class="joist-labels">
    for at in @labeled key at {
      <text x={at} y={plan.outline.depth + 3 * unit}>{show_inches(at)}</text>
    }
  </g>
}

fn spread_out(positions: [Int], unit: Int) -> List<Int> {
  var kept = List<Int>(), free_from = 0
  for at in positions.sorted() {
    half_width = show_inches(at).char_count() * unit * 2 / 5
    if at - half_width < free_from { continue }
    kept.push(at)
    free_from = at + half_width
  }

  kept
}

view Margins(plan: Plan, unit: Int) {
  live width = plan.outline.width
  live depth = plan.outline.depth
  live below = @depth + 6 * unit
  live beside = @width + 2 * unit

  <rect class="house" y={-4 * unit} width={@width} height={7 * unit / 2}/>
  <text x={@width / 2} y={-9 * unit / 4}>"House"</text>
  <g class="row-labels" font-size={min(unit * 3 / 2, plan.boards.pitch() * 3 / 4)}>
    for row in plan.rows() key row {
      <text x={-unit} y={row_middle(plan, row)}>{row}</text>
    }
  </g>
  <g class="dimensions">
    <path d="M 0 {@below - unit} v {unit} h {@width} v {-unit}"/>
    <text x={@width / 2} y={@below + 3 * unit / 2}>{show(@width)}</text>
    <path d="M {@beside - unit} 0 h {unit} v {@depth} h {-unit}"/>
    <text transform="translate({@beside + 3 * unit / 2} {@depth / 2}) rotate(90)">
      {show(@depth)}
    </text>
  </g>
}

// Each kind of mark has its own shape, so that it doesn't rest on color alone.
view Marks(plan: Plan, unit: Int) {
  live size = max(unit, min(2 * inch, 3 * unit / 2))

  for i, span in checks.wide_spans(plan) key i {
    <rect
      class="wide-span"
      x={span.from}
      y={plan.outline.depth + unit / 4}
      width={span.to - span.from}
      height={3 * unit / 4}
    />
  }
  for i, piece in checks.long_pieces(plan) key i {
    middle = row_middle(plan, piece.row)
    <line class="too-long" x1={piece.from + unit} x2={piece.to - unit} y1={middle} y2={middle}/>
  }
  for i, joint in checks.lined_up_joints(plan) key i {
    <path
      class="lined-up"
      transform={centered_on(plan, joint, @size)}
      d="M 0 -1.2 L 1.2 0 L 0 1.2 L -1.2 0 Z"
    />
  }
  for i, joint in checks.hanging_joints(plan) key i {
    <g class="hanging" transform={centered_on(plan, joint, @size)}>
      <circle r="1.1"/>
      <path d="M -0.4 -0.4 L 0.4 0.4 M 0.4 -0.4 L -0.4 0.4"/>
    </g>
  }
}

fn centered_on(plan: Plan, joint: Joint, size: Int) -> Text {
  "translate({joint.at} {row_middle(plan, joint.row)}) scale({size})"
}
