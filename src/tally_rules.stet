// How much an account may add in a day. Each pub function serves one of the rules in `State.rules`.
// None uses quotas.stet, so that a slip there can't change both the code and its rule.
import ./events { Happening }
import ./tally { Tally }

pub fn stays_within_limits(before: Tally, after: Tally) -> Bool {
  (after.decks == before.decks or before.decks < after.decks <= 50)
    and (after.notes == before.notes or before.notes < after.notes <= 200)
    and (after.changes == before.changes or before.changes < after.changes <= 2_000)
}

// What a line of history adds to its writer's tally.
pub table cost_of(what: Happening) -> Tally {
  :started                                 => Tally { decks: 1 }
  :note(_)                                 => Tally { notes: 1 }
  :saved_joists(_) or :saved_boards(_) or :resized(_) => Tally { changes: 1 }
  :saved_prices or :saved_copied_prices(_) => Tally { changes: 1 }
  :approved or :joined(_)                  => Tally { changes: 1 }
  :withdrew or :left(_) or :removed(_)     => Tally {}
}
