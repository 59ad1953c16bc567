// Each function calls the real queries twice, with a secret changed in between, and is only here to
// be proved. `fails nothing` makes sure that the refusals are compared too.
import server/backend { Now, Tx, User }
import server/members { Members }
import ../share/prices { PriceList }
import ./access
import ./crew
import ./deck { Deck, Invitation }
import ./decks
import ./events { Event }
import ./history
import ./pricing
import ./state { State }

type Outcome<T, E> = replied(T) | refused(E)

fn outcome<T, E>(query: fn() -> T fails E) -> Outcome<T, E> {
  :replied(query() catch refusal { return :refused(refusal) })
}

// Someone who asks for a deck that they aren't on, or for its history, is told just what they would
// be if it didn't exist.
pub fn a_stranger_learns_nothing(
  user: User,
  edit db: State,
  now: Now,
  id: Text,
  cursor: Text?,
  hidden: Deck,
) -> ProofOnly<Bool> fails nothing {
  claim result

  if is_on(hidden, user) { return proof_only(true) }
  db.decks.remove(id)
  without =
    (outcome(() => decks.get(user, db, now, id)), outcome(() => history.list(user, db, id, cursor)))
  db.put_deck(id, hidden)
  with_it =
    (outcome(() => decks.get(user, db, now, id)), outcome(() => history.list(user, db, id, cursor)))
  proof_only(identical(without, with_it))
}

// Nor can they learn its prices by sending guesses at them with a save.
pub fn a_strangers_price_list_learns_nothing(
  user: User,
  edit db: State,
  edit tx: Tx,
  id: Text,
  guess: PriceList,
  sent: PriceList,
  asked: Int?,
  source: Text?,
  hidden: Deck,
) -> ProofOnly<Bool> fails nothing {
  claim result

  if is_on(hidden, user) { return proof_only(true) }
  db.decks.remove(id)
  without = outcome(() => pricing.save(user, edit db, edit tx, id, guess, sent, asked, source))
  db.put_deck(id, hidden)
  with_it = outcome(() => pricing.save(user, edit db, edit tx, id, guess, sent, asked, source))
  proof_only(with_it is :refused(_) and identical(without, with_it))
}

// A line names the deck that prices were copied from just to that deck's people, or to its last
// ones. Anyone else gets the line that a typed list would have had.
pub proof fn a_source_is_named_to_its_people(user: User, db: State, line: Event) {
  claim if line.what is :saved_copied_prices(source) {
    access.as_shown(db, user, line)
      == if line.user_id == user.id or is_or_was_last_on(db, source.id, user) {
        line
      } else {
        Event { ..line, what: :saved_prices }
      }
  }
}

spec fn is_or_was_last_on(db: State, id: Str, user: User) -> Bool {
  if db.saved_deck(id) is some(saved) { return is_on(saved, user) }
  last = db.last_crews.row(id) else return false
  last.framer == user.id or last.finisher == user.id or last.homeowner == user.id
}

// This doesn't use `Deck.includes`, so that a slip there can't change the claims too.
fn is_on(hidden: Deck, user: User) -> Bool {
  hidden.builder_id == user.id
    or hidden.crew.framer == user.id
    or hidden.crew.finisher == user.id
    or hidden.crew.homeowner == user.id
}

// A deck looks the same to all but its builder, whatever invitations it has.
pub fn only_the_builder_sees_invitations(
  user: User,
  edit db: State,
  now: Now,
  id: Text,
  saved: Deck,
  invitations: List<Invitation>,
) -> ProofOnly<Bool> fails nothing {
  claim result

  if saved.builder_id == user.id { return proof_only(true) }
  db.put_deck(id, saved)
  before = outcome(() => decks.get(user, db, now, id))
  db.put_deck(id, Deck { ..saved, invitations })
  after = outcome(() => decks.get(user, db, now, id))
  prove if before is :replied(a) and after is :replied(b) { identical(a.allowed, b.allowed) }
  prove if before is :replied(a) and after is :replied(b) {
    every i in 0..3 { identical(a.seats[i], b.seats[i]) }
  }

  prove if before is :replied(a) and after is :replied(b) { identical(a.seats, b.seats) }
  proof_only(identical(before, after))
}

// Whoever opens a disabled builder's link is told just what they would be for any code that has
// never been an invitation's.
pub fn a_held_link_opens_as_an_ended_one(
  user: User,
  db: State,
  accounts: Members,
  now: Now,
  code: Text,
  made_up: Text,
) -> ProofOnly<Bool> fails nothing {
  proved require is_held(db, accounts, code) and is_unknown(db, made_up)
  claim result

  held = outcome(() => crew.offer_from(user, db, accounts, now, code))
  ended = outcome(() => crew.offer_from(user, db, accounts, now, made_up))
  proof_only(held is :refused(_) and identical(held, ended))
}

// The same goes for accepting it.
pub fn a_held_link_is_refused_as_an_ended_one(
  user: User,
  edit db: State,
  edit tx: Tx,
  code: Text,
  made_up: Text,
) -> ProofOnly<Bool> fails nothing {
  proved require is_held(db, tx.members, code) and is_unknown(db, made_up)
  claim result

  held = outcome(() => crew.accept(user, edit db, edit tx, code))
  ended = outcome(() => crew.accept(user, edit db, edit tx, made_up))
  proof_only(held is :refused(_) and identical(held, ended))
}

spec fn is_held(db: State, accounts: Members, code: Str) -> Bool {
  every id: Text {
    if db.saved_deck(id) is some(saved) and saved.invitations.any(it => it.code == code) {
      accounts.get(saved.builder_id)?.disabled == true
    }
  }
}

spec fn is_unknown(db: State, code: Str) -> Bool {
  every id: Text {
    if db.saved_deck(id) is some(saved) { saved.invitations.all(it => it.code != code) }
  }
}
