// Says whether the saved plan is approved, and lets the homeowner decide.
import calls
import icons { Icon }
import locale
import widgets/dialog
import ../../share/checks
import ../../share/plan { Plan }
import ../../share/quotes
import ../../src/approval
import ../../src/decks { ShownDeck }
import ./homeowner { homeowner_name }
import ./money { dollars }
import ./total_card { Total }

pub view ApprovalCard(deck: ShownDeck) {
  live decision = calls.deciding_on(deck.standing)
  live total = quotes.total_of(deck.plan, deck.prices)
  live proposal = calls.deciding_on(approval.Proposal {
    standing: deck.standing,
    prices_version: deck.prices_version,
    total: @total,
  })

  live obstacles = checks.obstacles(deck.plan)
  live may_decide = deck.allowed.has(:approve)

  action approve() {
    skip if running

    cautions = cautions_about(deck.plan)
    if not cautions.is_empty() {
      if not await dialog.confirm(
        "Approve it as it is?",
        detail: cautions.join(" "),
        accept: "Approve anyway",
      ) {
        return
      }
    }

    await Server.approval.approve(deck.id, @proposal.seen)
  }

  <section class="card stack approval" aria-label="Approval">
    if deck.standing.approved_at is some(at) {
      <h2 class="success"><Icon name={icons.badge_check}/>"Approved"</h2>
      <p>
        "{homeowner_name(deck)} approved revision {deck.standing.revision} on {locale.moment_date(at)}. Any change to the plan cancels that."
      </p>
      if deck.approved_total is some(most) {
        <p>"The approval is for "<strong>{dollars(most)}</strong>". A higher total cancels it."</p>
      } else {
        <p>"The approval covers no price."</p>
      }
      <Total plan={deck.plan} prices={deck.prices} total={@total}/>
      if @may_decide {
        <button on.click={await Server.approval.withdraw(deck.id, @decision.seen)}>
          "Take back approval"
        </button>
      }
    } else {
      if not @obstacles.is_empty() {
        <h2>"Not ready for approval"</h2>
        <p>{@obstacles.join(" ")}</p>
      } else if @may_decide {
        <h2>"Ready for your approval"</h2>
        <p>"Every joint sits on a joist. Choose Boards to see how the deck will look."</p>
      } else {
        <h2>"Ready for approval"</h2>
        <p>"It's waiting for {homeowner_name(deck, if_none: "a homeowner to join")}."</p>
      }
      if @obstacles.is_empty() {
        <Total plan={deck.plan} prices={deck.prices} total={@total}/>
        if @total is none { <p>"An approval now would cover no price."</p> }
      }
      if @may_decide {
        <button class="primary" disabled={not @obstacles.is_empty()} on.click={approve()}>
          "Approve this plan"
        </button>
      }
    }
  </section>
}

// These don't stop an approval, but nobody should give one without knowing of them.
fn cautions_about(plan: Plan) -> List<Text> {
  var cautions = List<Text>()
  lined_up = checks.lined_up_joints(plan).size
  if lined_up > 0 {
    cautions.push("{lined_up} joints line up with the next row, which shows as a seam.")
  }

  if not checks.wide_spans(plan).is_empty() {
    cautions.push("Some joists are far enough apart that the boards may sag.")
  }

  cautions
}
