// The finisher's side panel.
import calls
import icons { Icon }
import widgets/toasts
import ../../share/checks
import ../../share/lengths { Inches, show, show_inches }
import ../../share/plan { BoardWidth, Boards, Gap, Joint, StockLength, Wood }
import ../../share/prices { PriceList }
import ./finishing
import ./layout { Field }
import ./offered_lengths { usual_lengths_and }
import ./patterns
import ./patterns { Pattern }
import ./plan_draft { plan_draft }
import ./typed_position { position_of }

pub view FinisherTools(draft: plan_draft, prices: PriceList, edit row: Int) {
  fn land_hanging_joints() {
    draft.change(finishing.land_hanging_joints(draft.plan))
    if not checks.hanging_joints(draft.plan).is_empty() {
      toasts.show("Some joints have no joist to move to.", kind: :warning)
    }
  }

  if not checks.hanging_joints(draft.plan).is_empty() {
    <button on.click={land_hanging_joints()}>"Move hanging joints onto joists"</button>
  }
  <PatternCard draft={draft} prices={prices}/>
  <RowCard draft={draft} row={min(@row, draft.plan.row_count())} on.choose={@row = value}/>
  <BoardsCard draft={draft}/>
}

view PatternCard(draft: plan_draft, prices: PriceList) {
  fn lay(pattern: Pattern) {
    laid = patterns.lay(draft.plan, pattern, u64(Random.below(1 << 32)), prices)
      else fail calls.invalid(
        "These boards can't cross the deck from joist to joist. It needs more joists, or longer boards."
      )
    draft.change(laid)
    if laid.boards.joints.is_empty() {
      toasts.show("One board crosses the deck, so no row needs a joint.")
    }
  }

  <section class="card stack">
    <h2>"Lay every row in a pattern"</h2>
    <div class="chips">
      for pattern in Pattern.all {
        <button class="small" on.click={lay(pattern)}>{pattern.label}</button>
      }
    </div>
  </section>
}

view RowCard(draft: plan_draft, row: Int, on.choose: Int) {
  live pieces = draft.plan.pieces_in(row)

  fn add(at: Inches) {
    draft.change(finishing.add(draft.plan, Joint { row, at: position_of(at) }))
  }

  <section class="card stack">
    <div class="row row-picker">
      <h2>"Row {row}"</h2>
      <button
        class="ghost icon small end"
        aria-label="Previous row"
        disabled={row == 1}
        on.click={on.choose(row - 1)}
      >
        <Icon name={icons.chevron_up}/>
      </button>
      <button
        class="ghost icon small"
        aria-label="Next row"
        disabled={row == draft.plan.row_count()}
        on.click={on.choose(row + 1)}
      >
        <Icon name={icons.chevron_down}/>
      </button>
    </div>
    <p class="row-sum">
      if @pieces.size == 1 {
        "One piece of "
      } else {
        "{@pieces.map(piece => show(piece.length())).join(" + ")} = "
      }
      <strong>{show(@pieces.sum(piece => piece.length()))}</strong>
    </p>
    if @pieces.size > 1 {
      <div class="chips">
        for piece in @pieces[1..] key piece.from {
          <button
            class="small"
            aria-label="Remove the joint at {show_inches(piece.from)}"
            on.click={draft.change(finishing.remove(draft.plan, Joint { row, at: piece.from }))}
          >
            "Joint at {show_inches(piece.from)}"
            <Icon name={icons.x}/>
          </button>
        }
      </div>
    }
    <form
      class="field-and-button"
      data-never-store=""
      on.submit={
        add(form)
        form.reset()
      }
    >
      <Field label="New joint, in inches from the left" name="at" required autocomplete="off"/>
      <button>"Add"</button>
    </form>
  </section>
}

view BoardsCard(draft: plan_draft) {
  live boards = draft.plan.boards
  live offered = usual_lengths_and(@boards.stock)

  fn change(changed: Boards) { draft.change(finishing.with_boards(draft.plan, changed)) }

  fn toggle(length: StockLength) {
    stock = finishing.toggle_length(@boards.stock, length) else fail calls.invalid(
      if @boards.stock.has(length) {
        "Keep at least one length."
      } else {
        "Take a length away first."
      }
    )
    change(Boards { ..@boards, stock })
  }

  <section class="card stack" data-never-store="">
    <h2>"Lengths available"</h2>
    <div class="chips" role="group" aria-label="Lengths available">
      for length in @offered key length {
        <button class="small" aria-pressed={@boards.stock.has(length)} on.click={toggle(length)}>
          {show(length)}
        </button>
      }
    </div>
    <div class="board-choices">
      <label>
        "Wood"
        <select value={@boards.wood} on.change={change(Boards { ..@boards, wood: value })}>
          for wood in Wood.all { <option value={wood.name}>{wood.label}</option> }
        </select>
      </label>
      <label>
        "Width"
        <select value={@boards.width} on.change={change(Boards { ..@boards, width: value })}>
          for width in BoardWidth.all { <option value={width.name}>{show(width.face)}</option> }
        </select>
      </label>
      <label>
        "Gap"
        <select value={@boards.gap} on.change={change(Boards { ..@boards, gap: value })}>
          for gap in Gap.all { <option value={gap.name}>{show(gap.length)}</option> }
        </select>
      </label>
    </div>
  </section>
}
