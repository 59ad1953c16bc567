// The cut list: what to buy, what goes in each row, and how to cut each board.
import fields
import icons { Icon }
import extra/data_table
import ../../share/cutting
import ../../share/cutting { Batch, Order }
import ../../share/lengths { foot, show }
import ../../share/plan { Plan }

pub view CutsTab(plan: Plan) {
  live order = cutting.order_of(plan)

  <div class="stack cut-list">
    <div class="row">
      <p class="muted">
        "{plan.boards.wood.label}, {show(plan.boards.width.face)} wide, with {show(plan.boards.gap.length)} gaps. Each saw cut takes {show(cutting.kerf)}."
      </p>
      <button class="end screen-only" on.click={Window.print()}>
        <Icon name={icons.printer}/>"Print"
      </button>
    </div>
    if not @order.left_out.is_empty() {
      <p class="alert danger">
        "This list is short by {@order.left_out.size.with_noun("piece", "pieces")} that no board is long enough for."
      </p>
    }
    <dl class="stats">
      <div><dt>"Pieces"</dt><dd>{@order.piece_count()}</dd></div>
      <div><dt>"Boards to buy"</dt><dd>{@order.boards.size}</dd></div>
      <div><dt>"Linear feet"</dt><dd>{(@order.bought() / foot).with_commas()}</dd></div>
      <div><dt>"Offcuts"</dt><dd>"{@order.waste_percent()}%"</dd></div>
    </dl>
    <div class="columns">
      <section class="stack"><h2>"Cuts for each row"</h2><RowTable plan={plan}/></section>
      <section class="stack">
        <h2>"What to buy"</h2>
        <PurchaseTable plan={plan} order={@order}/>
        <h2>"How to cut each board"</h2>
        <ul class="batches wood-{plan.boards.wood.name}">
          for i, batch in @order.batches() key i {
            <BatchDiagram batch={batch} longest={plan.boards.longest()}/>
          }
        </ul>
      </section>
    </div>
  </div>
}

data RowLine { row: Int, pieces: Text, total: Text }

RowLine is fields.Fields

fn row_line(plan: Plan, row: Int) -> RowLine {
  cuts = cutting.cuts_in(plan, row)
  RowLine {
    row,
    pieces: cuts.map(cut => show(cut.length)).join(" + "),
    total: show(cuts.sum(cut => cut.length)),
  }
}

view RowTable(plan: Plan) {
  live lines = plan.rows().map(row => row_line(plan, row))
  live columns = [
    data_table.column("row", "Row", sortable: false, width: 56),
    data_table.column("pieces", "Pieces, from the left", sortable: false),
    data_table.column("total", "Total", sortable: false, width: 88, numeric: true),
  ]

  live table = data_table.table(@lines, line => "{line.row}", @columns, is_paged: false)

  <data_table.Table table={@table} label="Cuts for each row" cards={false} class="row-table">
    view cell(line, field) {
      if field == "pieces" {
        <RowPieces plan={plan} row={line.row}/>
      } else {
        "{@table.cell_text(line, field)}"
      }
    }
  </data_table.Table>
}

view RowPieces(plan: Plan, row: Int) {
  <div class="row-pieces">
    for cut in cutting.cuts_in(plan, row) key cut.index {
      <span class.danger={cut.length > plan.boards.longest()}>
        <small>{cut.label()}</small>" {show(cut.length)}"
      </span>
    }
    if plan.row_width(row) < plan.boards.width.face {
      <span class="badge">"Rip to {show(plan.row_width(row))}"</span>
    }
  </div>
}

data Purchase { item: Text, length: Text, count: Int }

Purchase is fields.Fields

fn purchases(plan: Plan, order: Order) -> List<Purchase> {
  boards = order.lots()
    .map(lot => Purchase { item: "Deck boards", length: show(lot.length), count: lot.count })
  count = cutting.joists_to_buy(plan)
  boards + [Purchase { item: "Joists, with both rims", length: show(plan.outline.depth), count }]
}

view PurchaseTable(plan: Plan, order: Order) {
  live columns = [
    data_table.column("item", "Item", sortable: false),
    data_table.column("length", "Length", sortable: false, numeric: true),
    data_table.column("count", "How many", sortable: false, numeric: true),
  ]

  live table = data_table.table(
    purchases(plan, order),
    line => "{line.item} {line.length}",
    @columns,
    is_paged: false,
  )

  <data_table.Table table={@table} label="What to buy" cards={false} class="purchase-table"/>
}

// All of the diagrams are to one scale, on which the longest board fills the width.
view BatchDiagram(batch: Batch, longest: Int) {
  <li>
    <strong>"{batch.boards.size} × {show(batch.length)}"</strong>
    <div class="board" style.width="{100.0 * F64(batch.length) / F64(longest)}%">
      for i, length in batch.cut_lengths key i {
        <span style.width="{100.0 * F64(length) / F64(batch.length)}%">{show(length)}</span>
      }
    </div>
    <small class="muted">
      "For {batch.boards.map(board => board.cuts.map(cut => cut.label()).join(" + ")).join(", ")}"
    </small>
  </li>
}
