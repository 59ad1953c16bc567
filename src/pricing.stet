// Saving the builder's price list. As with a layer, they send all of it, with the one that their
// draft began from.
import calls
import server/backend { Tx, User }
import ../share/prices { PriceList }
import ./access
import ./events { Happening, Source }
import ./history
import ./layers { saved_elsewhere }
import ./state { State }

// `asked_about` is the number of the one approval that the builder has agreed to cancel, if any.
// `copied_from` is the id of the last deck that was copied into the draft. It only affects the line
// in the history.
export mutation save(
  user: User,
  edit db: State,
  edit tx: Tx,
  id: Text,
  began_from: PriceList,
  prices: PriceList,
  asked_about: Int? = none,
  copied_from: Text? = none,
) {
  before = access.deck(db, user, id, :manage)
  if before.prices != began_from { fail saved_elsewhere("prices") }
  var saved = copy before
  saved.reprice(prices)
  if saved.approved_at != before.approved_at and asked_about != before.approval_count {
    fail calls.invalid(
      "The homeowner has just approved the total, and these prices would cancel that. They weren't saved."
    )
  }

  what = happening(db, user, id, copied_from)
  history.save_change(edit db, edit tx, id, before, saved, what)
}

fn happening(db: State, user: User, id: Str, copied_from: Text?) -> Happening {
  other = copied_from else return :saved_prices
  source = access.price_source(db, user, other, into: id) else return :saved_prices
  :saved_copied_prices(Source { id: other, name: source.name })
}
