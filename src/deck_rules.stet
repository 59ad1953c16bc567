// How a saved deck may change. Each pub function is one of the rules in state.stet.
import server/members { Members }
import ../share/checks
import ../share/flaws
import ../share/parts { Part }
import ../share/plan { Boards, Frame }
import ../share/prices { PriceList }
import ../share/quotes
import ./deck { Crew, Deck }

// `before` is none for a deck that's being started, and `after` for one that's being deleted.
pub data Change { before: Deck?, after: Deck?, user_id: Text, now: Moment }

pub fn builder_runs_the_deck(change: Change) -> Bool {
  match (change.before, change.after) {
    (some(before), some(after)) => {
      is_same = (after.name, after.plan.outline) == (before.name, before.plan.outline)
        and after.invitations.all(invitation => before.invitations.has(invitation))
      after.builder_id == before.builder_id and (is_same or before.builder_id == change.user_id)
    }
    (some(only), none) | (none, some(only)) => only.builder_id == change.user_id
    (none, none) => true
  }
}

pub fn parts_go_by_invitation(change: Change) -> Bool {
  is_fairly_held(change, :framer, crew => copy crew.framer)
    and is_fairly_held(change, :finisher, crew => copy crew.finisher)
    and is_fairly_held(change, :homeowner, crew => copy crew.homeowner)
}

// This doesn't use `Crew.holder`, so that a slip there can't change both the code and its rule.
fn is_fairly_held(change: Change, part: Part, holder_in: fn(Crew) -> Text?) -> Bool {
  after = change.after else return true
  holder = holder_in(after.crew)
  before = change.before else return holder is none or holder == change.user_id
  match (holder_in(before.crew), holder) {
    (none, some(joiner)) => {
      joiner == change.user_id
        and joiner != before.builder_id
        and before.invitations.any(it => it.part == part and change.now < it.expires)
    }
    (some(leaver), none) => {
      leaver != before.builder_id
        and (change.user_id == leaver or change.user_id == before.builder_id)
    }
    (earlier, later) => earlier == later
  }
}

// An open invitation stays until the builder ends it or someone uses it, and then it's gone.
pub fn an_invitation_works_once(change: Change) -> Bool {
  (some(before), some(after)) = (change.before, change.after) else return true
  none_is_lost = before.invitations.all(it => {
    after.invitations.has(it) or it.expires <= change.now or is_taken(before, after, it.part)
  })

  (none_is_lost or before.builder_id == change.user_id)
    and after.invitations.all(it => not is_taken(before, after, it.part))
}

pub fn builder_can_let_in(change: Change, accounts: Members) -> Bool {
  (some(before), some(after)) = (change.before, change.after) else return true
  accounts.get(before.builder_id)?.disabled != true
    or not Part.all.any(part => is_taken(before, after, part))
}

fn is_taken(before: Deck, after: Deck, part: Part) -> Bool {
  match part {
    :framer => before.crew.framer is none and after.crew.framer is not none
    :finisher => before.crew.finisher is none and after.crew.finisher is not none
    :homeowner => before.crew.homeowner is none and after.crew.homeowner is not none
  }
}

pub fn only_the_framer_changes_joists(change: Change) -> Bool {
  after = change.after else return true
  before = change.before else return after.plan.frame == Frame {}
  after.plan.frame == before.plan.frame or before.crew.framer == change.user_id
}

pub fn only_the_finisher_changes_boards(change: Change) -> Bool {
  after = change.after else return true
  before = change.before else return after.plan.boards == Boards {}
  after.plan.boards == before.plan.boards or before.crew.finisher == change.user_id
}

pub fn only_the_builder_changes_prices(change: Change) -> Bool {
  after = change.after else return true
  before = change.before else return after.prices == PriceList {}
  if after.prices == before.prices {
    after.prices_version == before.prices_version
  } else {
    after.prices_version > before.prices_version and before.builder_id == change.user_id
  }
}

pub fn each_plan_is_a_new_revision(change: Change) -> Bool {
  (some(before), some(after)) = (change.before, change.after) else return true
  if after.plan == before.plan {
    after.revision == before.revision
  } else {
    after.revision > before.revision
  }
}

pub fn a_change_cancels_approval(change: Change) -> Bool {
  after = change.after else return true
  before = change.before else return after.approved_at is none
  after.approved_at is none or is_same_offer(before, after)
}

// Whether the same homeowner is being offered the same plan.
fn is_same_offer(before: Deck, after: Deck) -> Bool {
  after.plan == before.plan and after.crew.homeowner == before.crew.homeowner
}

pub fn only_the_homeowner_decides(change: Change) -> Bool {
  (some(before), some(after)) = (change.before, change.after) else return true
  is_canceled =
    after.approved_at is none and (not is_same_offer(before, after) or is_priced_out(before, after))
  after.approved_at == before.approved_at or is_canceled or before.crew.homeowner == change.user_id
}

fn is_priced_out(before: Deck, after: Deck) -> Bool {
  after.prices != before.prices and not is_within(after, before.approved_total)
}

// This doesn't use `quotes.is_covered`, so that a slip there can't change both the code and its
// rule.
fn is_within(saved: Deck, approved_total: Int?) -> Bool {
  most = approved_total else return true
  (quotes.total_of(saved.plan, saved.prices) else return false) <= most
}

pub fn an_approval_keeps_its_total(change: Change) -> Bool {
  (some(before), some(after)) = (change.before, change.after) else return true
  if after.approved_at is none { return true }
  if after.approved_at == before.approved_at {
    return after.approved_total == before.approved_total
  }

  after.approved_total == quotes.total_of(after.plan, after.prices)
}

// So a deck never returns to where it stood, and a decision that arrives late can't pass for new.
pub fn each_approval_is_counted(change: Change) -> Bool {
  (some(before), some(after)) = (change.before, change.after) else return true
  if after.approved_at is none or after.approved_at == before.approved_at {
    after.approval_count == before.approval_count
  } else {
    after.approval_count > before.approval_count
  }
}

// These three are in `State.invariants`, so `before` is also none for each deck that a new release
// starts with.
pub fn the_plan_is_possible(before: Deck?, after: Deck) -> Bool {
  before?.plan == after.plan or flaws.first_flaw(after.plan) is none
}

pub fn only_a_ready_plan_is_approved(before: Deck?, after: Deck) -> Bool {
  was_approved = before is some(was) and was.approved_at is not none and was.plan == after.plan
  after.approved_at is none or was_approved or checks.is_ready(after.plan)
}

pub fn the_total_is_within_the_approval(before: Deck?, after: Deck) -> Bool {
  is_as_it_was = before is some(was)
    and was.approved_total == after.approved_total
    and was.plan == after.plan
    and was.prices == after.prices
  is_as_it_was or is_within(after, after.approved_total)
}
