// The homeowner's decision.
import calls { Seen }
import server/backend { Tx, User }
import ../share/checks
import ../share/quotes
import ./access
import ./deck { Deck }
import ./history
import ./state { State }

// What the homeowner was looking at. A revision stands for one plan, so that needn't be sent back.
// The count tells a plan whose approval has ended from the same plan before it was approved.
pub data Standing { revision: Int, approved_at: Moment?, approval_count: Int }

pub fn standing(saved: Deck) -> Standing {
  Standing {
    revision: saved.revision,
    approved_at: saved.approved_at,
    approval_count: saved.approval_count,
  }
}

// An approval is of the total too. The other decisions don't depend on it, so new prices can't hold
// them up. The version tells a list that was changed and put back from one that wasn't.
pub data Proposal { standing: Standing, prices_version: Int, total: Int? }

const changed = "The deck has changed since you saw it. Have another look before you decide."

export mutation approve(user: User, edit db: State, edit tx: Tx, id: Text, seen: Seen<Proposal>) {
  before = access.deck(db, user, id, :approve)
  check_proposal(before, seen)
  if before.approved_at is not none { return }
  var saved = copy before
  saved.approved_at = tx.now
  saved.approved_total = seen.value.total
  saved.approval_count += 1
  history.save_change(edit db, edit tx, id, before, saved, :approved)
}

// Fails unless the homeowner saw the deck as it is, and it may be approved.
fn check_proposal(saved: Deck, seen: Seen<Proposal>) {
  claim succeeds == is_acceptable(saved, seen.value)

  total = quotes.total_of(saved.plan, saved.prices)
  proposal = Proposal { standing: standing(saved), prices_version: saved.prices_version, total }
  seen.check_unchanged(proposal, message: changed)
  if saved.approved_at is none and not checks.is_ready(saved.plan) {
    fail calls.invalid("This can't be approved yet. {checks.obstacles(saved.plan).join(" ")}")
  }
}

// This is opaque because most of the rules' proofs don't need it, and would be slowed by it.
spec fn is_acceptable(saved: Deck, seen: Proposal) -> Bool {
  opaque

  seen.standing == standing(saved)
    and seen.prices_version == saved.prices_version
    and seen.total == quotes.total_of(saved.plan, saved.prices)
    and (saved.approved_at is not none or checks.is_ready(saved.plan))
}

export mutation withdraw(user: User, edit db: State, edit tx: Tx, id: Text, seen: Seen<Standing>) {
  before = access.deck(db, user, id, :approve)
  var saved = copy before
  if saved.approved_at is none { return }
  seen.check_unchanged(standing(saved), message: changed)
  tx.allow_when_full()
  saved.end_approval()
  history.save_change(edit db, edit tx, id, before, saved, :withdrew)
}
