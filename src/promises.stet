// What a mutation does with its arguments, which `State.rules` can't see. Each function calls the
// real export, and is only here to be proved. A claim on the export itself would hide its code from
// the proofs of the rules.
import calls { Seen }
import server/backend { Tx, User }
import ../share/checks
import ../share/flaws
import ../share/parts { Part }
import ../share/plan { Boards, Frame, Plan, Side }
import ../share/prices { PriceList }
import ../share/quotes
import ./account
import ./approval
import ./crew
import ./deck { Deck }
import ./decks
import ./events { NoteText }
import ./history
import ./layers
import ./pricing
import ./state { State }

spec fn may_change(db: State, tx: Tx) -> Bool { db.tally(tx.user_id, tx.now).changes < 2_000 }

pub fn starting(user: User, edit db: State, edit tx: Tx, details: decks.Details, part: Part?) {
  // Only a wrong size or the day's limit stands in the way.
  claim succeeds
    == (Side.of(details.width.length) is not none
      and Side.of(details.depth.length) is not none
      and (old db).tally(tx.user_id, tx.now).decks < 50)

  _ = decks.start(user, edit db, edit tx, details, part)
}

pub fn noting(user: User, edit db: State, edit tx: Tx, id: Text, text: NoteText) {
  // Anyone on the deck can post a note, up to the day's limit.
  claim succeeds
    == ((old db).saved_deck(id) is some(was)
      and was.includes(user.id)
      and (old db).tally(tx.user_id, tx.now).notes < 200)

  history.add_note(user, edit db, edit tx, id, text)
}

pub fn approving(user: User, edit db: State, edit tx: Tx, id: Text, seen: Seen<approval.Proposal>) {
  // It approves the revision and the total that the homeowner saw, and touches no other deck.
  claim if succeeds {
    db.saved_deck(id) is some(after)
      and after.approved_at is not none
      and after.revision == seen.value.standing.revision
      and (seen.value.standing.approved_at is not none or after.approved_total == seen.value.total)
  }

  claim db.decks.differs_only_at((old db).decks, id)

  // It's refused only for a reason that NOTES.md gives.
  claim succeeds
    == ((old db).saved_deck(id) is some(was)
      and was.crew.homeowner == user.id
      and (was.revision, was.approved_at)
        == (seen.value.standing.revision, seen.value.standing.approved_at)
      and was.approval_count == seen.value.standing.approval_count
      and was.prices_version == seen.value.prices_version
      and quotes.total_of(was.plan, was.prices) == seen.value.total
      and (was.approved_at is not none or (checks.is_ready(was.plan) and may_change(old db, tx))))

  approval.approve(user, edit db, edit tx, id, seen)
}

pub fn withdrawing(
  user: User,
  edit db: State,
  edit tx: Tx,
  id: Text,
  seen: Seen<approval.Standing>,
) {
  // A homeowner who is up to date can always take their approval back, and it's then gone.
  claim if succeeds {
    db.saved_deck(id) is some(after) and after.approved_at is none
  }

  claim db.decks.differs_only_at((old db).decks, id)
  claim succeeds
    == ((old db).saved_deck(id) is some(was)
      and was.crew.homeowner == user.id
      and (was.approved_at is none
        or (was.revision, was.approved_at, was.approval_count)
          == (seen.value.revision, seen.value.approved_at, seen.value.approval_count)))

  approval.withdraw(user, edit db, edit tx, id, seen)
}

pub fn removing(user: User, edit db: State, edit tx: Tx, id: Text, seen: Seen<crew.Holder>) {
  // It empties the part that was named, and takes nobody off the deck but the person who was shown.
  claim if succeeds {
    (old db).saved_deck(id) is some(was)
      and db.saved_deck(id) is some(after)
      and every part in Part.all {
        if part == seen.value.part {
          after.crew.holder(part) is none
            and (was.crew.holder(part) is none or was.crew.holder(part) == seen.value.user_id)
        } else {
          after.crew.holder(part) == was.crew.holder(part)
        }
      }
  }

  claim db.decks.differs_only_at((old db).decks, id)

  // A builder who is up to date can always remove someone else, whatever they've done that day.
  claim if (old db).saved_deck(id) is some(was)
      and was.builder_id == user.id
      and seen.value.user_id != user.id
      and was.crew.holder(seen.value.part) == seen.value.user_id
      and account.name_of(old db, seen.value.user_id) == seen.value.name {
    succeeds
  }

  crew.remove(user, edit db, edit tx, id, seen)
}

pub fn leaving(user: User, edit db: State, edit tx: Tx, id: Text) {
  // Anyone but the builder can always leave.
  claim succeeds
    == ((old db).saved_deck(id) is some(was)
      and was.includes(user.id)
      and was.builder_id != user.id)

  crew.leave(user, edit db, edit tx, id)
}

pub fn accepting(user: User, edit db: State, edit tx: Tx, code: Text) -> Text {
  // It takes the code of an open invitation to that deck, and gives the part that it was for.
  claim if succeeds {
    (old db).saved_deck(result) is some(was)
      and db.saved_deck(result) is some(after)
      and any it in was.invitations {
        it.code == code and tx.now < it.expires and match it.part {
          :framer => after.crew.framer == user.id
          :finisher => after.crew.finisher == user.id
          :homeowner => after.crew.homeowner == user.id
        }
      }
  }

  spec before = db
  id = crew.accept(user, edit db, edit tx, code)
  prove before.saved_deck(id) is not none and db.saved_deck(id) is not none
  id
}

pub fn saving_joists(
  user: User,
  edit db: State,
  edit tx: Tx,
  id: Text,
  began_from: Frame,
  frame: Frame,
) {
  // It saves the joists that were sent, and never over ones that the framer hasn't seen.
  claim if succeeds { db.saved_deck(id)?.plan.frame == frame }
  claim db.decks.differs_only_at((old db).decks, id)
  claim succeeds
    == ((old db).saved_deck(id) is some(was)
      and was.crew.framer == user.id
      and was.plan.frame == began_from
      and (frame == began_from
        or (flaws.first_flaw(Plan { ..was.plan, frame }) is none and may_change(old db, tx))))

  layers.save_frame(user, edit db, edit tx, id, began_from, frame)
}

pub fn saving_boards(
  user: User,
  edit db: State,
  edit tx: Tx,
  id: Text,
  began_from: Boards,
  boards: Boards,
) {
  // It saves the boards that were sent, and never over ones that the finisher hasn't seen.
  claim if succeeds { db.saved_deck(id)?.plan.boards == boards }
  claim db.decks.differs_only_at((old db).decks, id)
  claim succeeds
    == ((old db).saved_deck(id) is some(was)
      and was.crew.finisher == user.id
      and was.plan.boards == began_from
      and (boards == began_from
        or (flaws.first_flaw(Plan { ..was.plan, boards }) is none and may_change(old db, tx))))

  layers.save_boards(user, edit db, edit tx, id, began_from, boards)
}

pub fn saving_prices(
  user: User,
  edit db: State,
  edit tx: Tx,
  id: Text,
  began_from: PriceList,
  prices: PriceList,
  asked_about: Int?,
  copied_from: Text?,
) {
  // It saves the list that was sent, with no new revision, and only ends an approval that it must.
  // No claim here mentions `copied_from`, so a copy has the same terms, and leaves its source
  // alone.
  claim if succeeds {
    (old db).saved_deck(id) is some(was)
      and db.saved_deck(id) is some(after)
      and after.prices == prices
      and after.revision == was.revision
      and if prices == began_from or stays_approved(was, prices) {
        after.approved_at == was.approved_at and after.approved_total == was.approved_total
      } else {
        after.approved_at is none
      }
  }

  // Any approval that the builder wasn't asked about still stands, at its amount.
  claim if succeeds and (old db).saved_deck(id) is some(was) and asked_about != was.approval_count {
    db.saved_deck(id) is some(after)
      and after.approved_at == was.approved_at
      and after.approved_total == was.approved_total
  }

  claim db.decks.differs_only_at((old db).decks, id)
  claim succeeds
    == ((old db).saved_deck(id) is some(was)
      and was.builder_id == user.id
      and was.prices == began_from
      and (prices == began_from
        or ((asked_about == was.approval_count or stays_approved(was, prices))
          and may_change(old db, tx))))

  pricing.save(user, edit db, edit tx, id, began_from, prices, asked_about, copied_from)
}

spec fn stays_approved(was: Deck, prices: PriceList) -> Bool {
  most = was.approved_total else return true
  quotes.total_of(was.plan, prices) is some(total) and total <= most
}
