// How much an account may add in one day, from midnight to midnight UTC.
import calls
import time
import server/backend { Tx }
import ./events { Happening }
import ./state { State }

// Counts a new line of history against its writer's limits, or fails if they've reached the one
// that it comes under.
pub fn charge(edit db: State, tx: Tx, what: Happening) {
  var tally = db.tally(tx.user_id, tx.now)
  match what {
    :started => tally.decks = one_more(tally.decks, 50, "new decks")
    :note(_) => tally.notes = one_more(tally.notes, 200, "notes")
    :saved_joists(_)
      | :saved_boards(_)
      | :saved_prices
      | :saved_copied_prices(_)
      | :resized(_)
      | :approved
      | :joined(_) => tally.changes = one_more(tally.changes, 2_000, "changes")

    // Each of these ends something that was counted, so they can't pile up.
    :withdrew | :left(_) | :removed(_) => return
  }

  db.tallies.put((tx.user_id, time.date(tx.now)), tally)
}

fn one_more(count: Int, limit: Int, things: Str) -> Int {
  if count >= limit {
    fail calls.invalid(
      "You've reached the limit of {limit.with_commas()} {things} a day. It starts again at midnight UTC."
    )
  }

  count + 1
}
