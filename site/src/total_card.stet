// A plan's total, or why it has none.
import ../../share/checks
import ../../share/plan { Plan }
import ../../share/prices { BoardKind, PriceList }
import ../../share/quotes
import ./money { dollars }
import ./price_form { board_name }

pub view TotalCard(plan: Plan, prices: PriceList) {
  live total = quotes.total_of(plan, prices)

  <section class="card" aria-label="Total">
    <Total plan={plan} prices={prices} total={@total}/>
  </section>
}

pub view Total(plan: Plan, prices: PriceList, total: Int?) {
  if total is some(cents) {
    <p class="total">"Total, with tax: "<strong>{dollars(cents)}</strong></p>
  } else {
    <p class="total muted">"There's no total yet. {whats_missing(plan, prices)}"</p>
  }
}

fn whats_missing(plan: Plan, prices: PriceList) -> Text {
  names: List<Text> = quotes.missing_prices(plan, prices).map(missing => match missing {
    :board(length) =>
      board_name(BoardKind { wood: plan.boards.wood, width: plan.boards.width, length })
    :joists => "joists"
    :screws => "screws"
  })

  var reasons = checks.obstacles(plan)
  if not names.is_empty() {
    reasons.push("Missing {if names.size == 1 { "price" } else { "prices" }}: {names.join(", ")}.")
  }

  reasons.join(" ")
}
