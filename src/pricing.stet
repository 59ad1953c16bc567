// Saving the builder's price list. As with a layer, they send all of it, with the one that their
// draft began from.
import server/backend { Tx, User }
import ../share/prices { PriceList }
import ./access
import ./history
import ./layers { saved_elsewhere }
import ./state { State }

export mutation save(
  user: User,
  edit db: State,
  edit tx: Tx,
  id: Text,
  began_from: PriceList,
  prices: PriceList,
) {
  before = access.deck(db, user, id, :manage)
  if before.prices != began_from { fail saved_elsewhere("prices") }
  var saved = copy before
  saved.reprice(prices)
  history.save_change(edit db, edit tx, id, before, saved, :saved_prices)
}
