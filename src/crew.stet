// Who is on a deck. The builder makes a link for each empty part, and whoever opens it can take
// that part.
import calls { Seen }
import server/backend { Now, Tx, User }
import server/members { Members }
import ../share/parts { Part }
import ./access
import ./account
import ./deck { Deck, Invitation }
import ./history
import ./state { database, State }

const invitation_life = 14 * 24h

// Someone who has a part.
pub data Holder { part: Part, user_id: Text, name: Text }

pub data Seat { key part: Part, holder: Holder?, invitation: Invitation?, may_remove: Bool }

pub fn seats(db: State, user: User, saved: Deck, now: Moment) -> List<Seat> {
  // Anyone but the builder is only told who has each part.
  claim if saved.builder_id != user.id {
    result.size == 3 and every i, part in Part.all {
      identical(result[i], Seat {
        part,
        holder: holder_of(db, saved, part),
        invitation: none,
        may_remove: false,
      })
    }
  }

  may_manage = access.allowed(user, saved).has(:manage)
  Part.all.map(part => Seat {
    part,
    holder: holder_of(db, saved, part),
    invitation: access.invitation_to_show(user, saved, part, now),
    may_remove: may_manage and saved.crew.holder(part) is some(id) and id != saved.builder_id,
  })
}

fn holder_of(db: State, saved: Deck, part: Part) -> Holder? {
  user_id = try saved.crew.holder(part)
  Holder { part, user_id, name: account.name_of(db, user_id) }
}

export mutation invite(user: User, edit db: State, edit tx: Tx, id: Text, part: Part) {
  var saved = access.deck(db, user, id, :manage)
  if saved.crew.holder(part) is not none {
    fail calls.invalid("This deck already has a {part.name}.")
  }

  saved.invitations.retain(it => it.part != part)
  saved.invitations.push(Invitation { part, code: tx.new_id(), expires: tx.now + invitation_life })
  db.put_deck(id, saved)
}

export mutation cancel_invitation(user: User, edit db: State, id: Text, part: Part) {
  var saved = access.deck(db, user, id, :manage)
  if saved.crew.holder(part) is not none {
    fail calls.invalid("That invitation has already been accepted.")
  }

  saved.invitations.retain(it => it.part != part)
  db.put_deck(id, saved)
}

// All that someone is told before they accept.
pub data Offer { deck_name: Text, builder_name: Text, part: Part }

// A query that takes `db` can't read the accounts.
export query offer(user: User, now: Now, code: Text) -> Offer {
  offer_from(user, database.state(), database.members(), now, code)
}

pub fn offer_from(user: User, db: State, accounts: Members, now: Moment, code: Str) -> Offer {
  invited = access.by_invitation(db, accounts, code, now)
  access.check_may_join(user, invited.deck)
  builder_name = account.name_of(db, invited.deck.builder_id)
  Offer { deck_name: invited.deck.name, builder_name, part: invited.part }
}

// Returns the deck's id.
export mutation accept(user: User, edit db: State, edit tx: Tx, code: Text) -> Text {
  invited = access.by_invitation(db, tx.members, code, tx.now)
  before = invited.deck
  var saved = copy before
  access.check_may_join(user, saved)
  if saved.crew.holder(invited.part) is not none { panic("a part that's taken has no invitation") }
  saved.crew = saved.crew.with_holder(invited.part, user.id)
  saved.invitations.retain(it => it.part != invited.part)
  history.save_change(edit db, edit tx, invited.deck_id, before, saved, :joined(invited.part))
  invited.deck_id
}

export mutation remove(user: User, edit db: State, edit tx: Tx, id: Text, seen: Seen<Holder>) {
  before = access.deck(db, user, id, :manage)
  var saved = copy before
  holder = holder_of(db, saved, seen.value.part) else return
  seen.check_unchanged(holder)
  if holder.user_id == saved.builder_id { fail calls.forbidden("The builder can't leave a deck.") }
  tx.allow_when_full()
  saved.vacate(holder.part)
  history.save_change(edit db, edit tx, id, before, saved, :removed(holder.part))
}

export mutation leave(user: User, edit db: State, edit tx: Tx, id: Text) {
  before = access.deck(db, user, id, :leave)
  var saved = copy before
  part = saved.crew.part_of(user.id) else panic("only the builder can have no part")
  saved.vacate(part)
  history.save_change(edit db, edit tx, id, before, saved, :left(part))
}
