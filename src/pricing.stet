// Saving the builder's price list. As with a layer, they send all of it, with the one that their
// draft began from.
import calls
import server/backend { Tx, User }
import ../share/prices { PriceList }
import ./access
import ./history
import ./layers { saved_elsewhere }
import ./state { State }

// `may_cancel` says that the builder has been asked, and will let this cancel the approval.
export mutation save(
  user: User,
  edit db: State,
  edit tx: Tx,
  id: Text,
  began_from: PriceList,
  prices: PriceList,
  may_cancel: Bool = false,
) {
  before = access.deck(db, user, id, :manage)
  if before.prices != began_from { fail saved_elsewhere("prices") }
  var saved = copy before
  saved.reprice(prices)
  if saved.approved_at != before.approved_at and not may_cancel {
    fail calls.invalid(
      "The homeowner has just approved the total, and these prices would cancel that. They weren't saved."
    )
  }

  history.save_change(edit db, edit tx, id, before, saved, :saved_prices)
}
