// Lists what's marked on the drawing, and so serves as its key.
import icons { Icon }
import ../../share/checks
import ../../share/lengths { show, show_inches }
import ../../share/plan { Joint, Plan }

pub view ChecksPanel(plan: Plan) {
  live hanging = checks.hanging_joints(plan).map(place_of)
  live lined_up = checks.lined_up_joints(plan).map(place_of)
  live too_long = checks.long_pieces(plan).map(piece => "Row {piece.row}: {show(piece.length())}")
  live wide =
    checks.wide_spans(plan).map(span => "{show_inches(span.from)} to {show_inches(span.to)}")

  <section class="card checks" aria-label="Checks">
    <Check
      mark="hanging"
      places={@hanging}
      passed="No joint hangs in the air"
      failed="{@hanging.size.with_noun("joint hangs", "joints hang")} in the air"
    />
    <Check
      mark="too-long"
      places={@too_long}
      passed="Every piece fits a board"
      failed="{@too_long.size.with_noun("piece is", "pieces are")} over {show(plan.boards.longest())} long"
    />
    <Check
      mark="lined-up"
      places={@lined_up}
      passed="No joints line up"
      failed="{@lined_up.size} joints line up with the next row"
    />
    <Check
      mark="wide-span"
      places={@wide}
      passed="Joists are at most {show_inches(checks.widest_spacing)} apart"
      failed="{@wide.size.with_noun("span is", "spans are")} over {show_inches(checks.widest_spacing)}"
    />
  </section>
}

fn place_of(joint: Joint) -> Text { "Row {joint.row} at {show_inches(joint.at)}" }

view Check(mark: Literal, places: [Text], passed: Str, failed: Str) {
  if places.is_empty() {
    <p class="check muted"><Icon name={icons.check} class="success"/>{passed}</p>
  } else {
    <details>
      <summary class="check"><span class="key key-{mark}"></span>{failed}</summary>
      <ul>
        for i, place in places key i { <li>{place}</li> }
      </ul>
    </details>
  }
}
