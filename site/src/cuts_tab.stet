// The cut list: what to buy, what goes in each row, and how to cut each board.
import fields
import icons { Icon }
import extra/data_table
import ../../share/cutting
import ../../share/cutting { Batch }
import ../../share/lengths { foot, show }
import ../../share/plan { Plan }
import ../../share/prices { PriceList }
import ../../share/quotes { Bill, Line, Need, quote_of }
import ../../src/decks { ShownDeck }
import ./homeowner { homeowner_name }
import ./money { dollars, thousandths }
import ./total_card { Total }

// `plan` is the reader's draft, if they have one.
pub view CutsTab(deck: ShownDeck, plan: Plan) {
  live quote = quote_of(plan, deck.prices)
  live order = @quote.order

  <div class="stack cut-list">
    <div class="row">
      <p class="muted">
        "{plan.boards.wood.label}, {show(plan.boards.width.face)} wide, with {show(plan.boards.gap.length)} gaps. Each saw cut takes {show(cutting.kerf)}."
      </p>
      <button class="end screen-only" on.click={Window.print()}>
        <Icon name={icons.printer}/>"Print"
      </button>
    </div>
    if not @order.left_out.is_empty() {
      <p class="alert danger">
        "This list is short by {@order.left_out.size.with_noun("piece", "pieces")} that no board is long enough for."
      </p>
    }
    <dl class="stats">
      <div><dt>"Pieces"</dt><dd>{@order.piece_count()}</dd></div>
      <div><dt>"Boards to buy"</dt><dd>{@quote.lines.sum(boards_to_buy)}</dd></div>
      <div>
        <dt>"Linear feet"</dt><dd>{(@quote.lines.sum(length_to_buy) / foot).with_commas()}</dd>
      </div>
      <div><dt>"Offcuts"</dt><dd>"{@order.waste_percent()}%"</dd></div>
    </dl>
    <div class="sections">
      <section class="stack">
        <h2>"What to buy"</h2>
        <PurchaseTable lines={@quote.lines} prices={deck.prices}/>
        <div class="stack bottom-line">
          if @quote.bill is some(bill) {
            <BillLines bill={bill} prices={deck.prices}/>
          } else {
            <Total plan={plan} prices={deck.prices} total={none}/>
          }
          if deck.standing.approved_at is not none and plan == deck.plan {
            <ApprovedAmount deck={deck}/>
          }
        </div>
      </section>
      <section class="stack rows"><h2>"Cuts for each row"</h2><RowTable plan={plan}/></section>
      <section class="stack">
        <h2>"How to cut each board"</h2>
        <ul class="batches wood-{plan.boards.wood.name}">
          for i, batch in @order.batches() key i {
            <BatchDiagram batch={batch} longest={plan.boards.longest()}/>
          }
        </ul>
      </section>
    </div>
  </div>
}

data RowLine { row: Int, pieces: Text, total: Text }

RowLine is fields.Fields

fn row_line(plan: Plan, row: Int) -> RowLine {
  cuts = cutting.cuts_in(plan, row)
  RowLine {
    row,
    pieces: cuts.map(cut => show(cut.length)).join(" + "),
    total: show(cuts.sum(cut => cut.length)),
  }
}

view RowTable(plan: Plan) {
  live lines = plan.rows().map(row => row_line(plan, row))
  live columns = [
    data_table.column("row", "Row", sortable: false, width: 56),
    data_table.column("pieces", "Pieces, from the left", sortable: false),
    data_table.column("total", "Total", sortable: false, width: 112, numeric: true),
  ]

  live table = data_table.table(@lines, line => "{line.row}", @columns, is_paged: false)

  <data_table.Table table={@table} label="Cuts for each row" cards={false} class="row-table">
    view cell(line, field) {
      if field == "pieces" {
        <RowPieces plan={plan} row={line.row}/>
      } else {
        "{@table.cell_text(line, field)}"
      }
    }
  </data_table.Table>
}

view RowPieces(plan: Plan, row: Int) {
  <div class="row-pieces">
    for cut in cutting.cuts_in(plan, row) key cut.index {
      <span class.danger={cut.length > plan.boards.longest()}>
        <small>{cut.label()}</small>" {show(cut.length)}"
      </span>
    }
    if plan.row_width(row) < plan.boards.width.face {
      <span class="badge">"Rip to {show(plan.row_width(row))}"</span>
    }
  </div>
}

fn boards_to_buy(line: Line) -> Int {
  if line.item is :boards(_) { line.count } else { 0 }
}

fn length_to_buy(line: Line) -> Int {
  if line.item is :boards(need) { line.count * need.length } else { 0 }
}

data Purchase { item: Text, detail: Text, length: Text, count: Int, price: Text, amount: Text }

Purchase is fields.Fields

fn purchase(line: Line, prices: PriceList) -> Purchase {
  (item, detail, length): (Text, Text, Text) = match line.item {
    :boards(need) => ("Deck boards", reckoning(need), show(need.length))
    :joists(each_length) => ("Joists, with both rims", "", show(each_length))
    :screws(wanted) =>
      ("Screws, in boxes of {prices.box_size.with_commas()}", "{wanted.with_commas()} needed", "")
  }

  Purchase {
    item,
    detail,
    length,
    count: line.count,
    price: line.price.map(dollars) else "",
    amount: line.amount().map(dollars) else "",
  }
}

// Says why the boards to buy aren't just the ones that are cut.
fn reckoning(need: Need) -> Text {
  var parts = List<Text>()
  if need.spares > 0 { parts.push(need.spares.with_noun("spare", "spares")) }
  if need.on_hand > 0 { parts.push("{need.on_hand.with_commas()} on hand") }
  if parts.is_empty() { "" } else { "{need.cut.with_commas()} cut, {parts.join(", ")}" }
}

view PurchaseTable(lines: [Line], prices: PriceList) {
  live columns = [
    data_table.column("item", "Item", sortable: false, cell_class: "wrap"),
    data_table.column("length", "Length", sortable: false, numeric: true),
    data_table.column("count", "How many", sortable: false, numeric: true),
    data_table.column("price", "Each", sortable: false, numeric: true),
    data_table.column("amount", "Amount", sortable: false, numeric: true),
  ]

  // Its 22 lines at most fit on one page, and a paged table sizes its columns to their amounts.
  live table = data_table.table(
    lines.map(line => purchase(line, prices)),
    line => "{line.item} {line.length}",
    @columns,
  )

  <data_table.Table table={@table} label="What to buy" cards={false} class="purchase-table">
    view cell(line, field) {
      "{@table.cell_text(line, field)}"
      if field == "item" and not line.detail.is_empty() {
        " "<small class="muted detail">{line.detail}</small>
      }
    }
  </data_table.Table>
}

view BillLines(bill: Bill, prices: PriceList) {
  <dl class="bill">
    <div><dt>"Sum"</dt><dd>{dollars(bill.sum)}</dd></div>
    <div><dt>"Tax at {thousandths(prices.tax)}%"</dt><dd>{dollars(bill.tax)}</dd></div>
    <div><dt>"Total"</dt><dd>{dollars(bill.total)}</dd></div>
  </dl>
}

view ApprovedAmount(deck: ShownDeck) {
  <p class="approved-amount">
    if deck.approved_total is some(amount) {
      "{homeowner_name(deck)} approved {dollars(amount)}."
    } else {
      "The approval covers no price."
    }
  </p>
}

// All of the diagrams are to one scale, on which the longest board fills the width. A piece may be
// too short for its label, so the lengths are always given underneath too.
view BatchDiagram(batch: Batch, longest: Int) {
  <li>
    <strong>"{batch.boards.size} × {show(batch.length)}"</strong>
    <div class="board" aria-hidden="true" style.width="{100.0 * F64(batch.length) / F64(longest)}%">
      for i, length in batch.cut_lengths key i {
        <span
          style.width="{100.0 * F64(length) / F64(batch.length)}%"
          style.font-size="{room_for(show(length))}rem"
        >
          <b>{show(length)}</b>
        </span>
      }
    </div>
    <p class="cut-lengths">
      "{batch.cut_lengths.size.with_noun("piece", "pieces")}: "
      for i, length in batch.cut_lengths key i {
        if i > 0 { " + " }
        <b>{show(length)}</b>
      }
    </p>
    <small class="muted">
      "For {batch.boards.map(board => board.cuts.map(cut => cut.label()).join(" + ")).join(", ")}"
    </small>
  </li>
}

// How wide a piece has to be to hold this label, in rems, even in a wide font.
fn room_for(label: Str) -> F64 { 0.65 * F64(label.char_count()) + 0.25 }
