// How a saved deck may change. Each function is one of the rules in `State.rules`.
import ../share/parts { Part }
import ./deck { Deck }

// `before` is none for a deck that's being started, and `after` for one that's being deleted.
pub data Change { before: Deck?, after: Deck?, user_id: Text, now: Moment }

pub fn builder_runs_the_deck(change: Change) -> Bool {
  match (change.before, change.after) {
    (some(before), some(after)) => {
      is_same = (after.name, after.plan.outline) == (before.name, before.plan.outline)
        and after.invitations.all(invitation => before.invitations.has(invitation))
      after.builder_id == before.builder_id and (is_same or before.builder_id == change.user_id)
    }
    (some(only), none) | (none, some(only)) => only.builder_id == change.user_id
    (none, none) => true
  }
}

pub fn parts_go_by_invitation(change: Change) -> Bool {
  is_fairly_held(change, :framer)
    and is_fairly_held(change, :finisher)
    and is_fairly_held(change, :homeowner)
}

fn is_fairly_held(change: Change, part: Part) -> Bool {
  after = change.after else return true
  holder = after.crew.holder(part)
  before = change.before else return holder is none or holder == change.user_id
  match (before.crew.holder(part), holder) {
    (none, some(joiner)) => {
      joiner == change.user_id
        and joiner != before.builder_id
        and before.invitations.any(it => it.part == part and change.now < it.expires)
    }
    (some(leaver), none) => {
      leaver != before.builder_id
        and (change.user_id == leaver or change.user_id == before.builder_id)
    }
    (earlier, later) => earlier == later
  }
}
