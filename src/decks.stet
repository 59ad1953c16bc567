// Starting, reading, resizing and deleting decks.
import calls { Edit, Seen }
import server/backend { Now, Tx, User }
import server/private_rows { Private }
import ../share/lengths { Feet }
import ../share/parts { Part }
import ../share/plan { Outline, Plan, Side }
import ../share/prices { PriceList }
import ./access
import ./account
import ./approval
import ./crew
import ./deck { Crew, Deck, DeckName }
import ./history
import ./state { State }

// What the builder says about a deck.
pub data Details { name: DeckName, width: Feet, depth: Feet }

fn details_of(saved: Deck) -> Details {
  Outline { width, depth } = saved.plan.outline
  Details { name: saved.name, width: Feet { length: width }, depth: Feet { length: depth } }
}

fn Details.outline(self) -> Outline {
  Outline { width: side(@width, "width"), depth: side(@depth, "depth") }
}

fn side(typed: Feet, field: Str) -> Side {
  Side.of(typed.length) else fail calls.invalid("Enter a {field} from 4' to 60'.", field: field)
}

// `part` is the one that the builder takes, if any.
export mutation start(
  user: User,
  edit db: State,
  edit tx: Tx,
  details: Details,
  part: Part?,
) -> Text {
  id = tx.new_id()
  started = Deck {
    name: details.name,
    builder_id: user.id,
    crew: if part is some(own) { Crew {}.with_holder(own, user.id) } else { Crew {} },
    plan: Plan { outline: details.outline() },
  }

  db.decks.insert(id, Private(id, started))
  history.record(edit db, edit tx, id, :started, started.revision)
  id
}

// This never moves a joist or a joint, so it's refused if one is in the way.
export mutation update(
  user: User,
  edit db: State,
  edit tx: Tx,
  id: Text,
  change: Edit<Details>,
) -> Details {
  before = access.deck(db, user, id, :manage)
  details = change.over(details_of(before))
  outline = details.outline()
  var saved = copy before
  saved.name = details.name
  saved.revise(Plan { ..before.plan, outline })
  if outline == before.plan.outline {
    db.put_deck(id, saved)
  } else {
    history.save_change(edit db, edit tx, id, before, saved, :resized(outline))
  }

  details
}

export mutation delete(user: User, edit db: State, id: Text, seen: Seen<approval.Standing>) {
  saved = access.deck(db, user, id, :manage)
  seen.check_unchanged(approval.standing(saved))
  if db.events.count_by(it => it.source, id) > 0 { db.last_crews.put(id, saved.crew) }
  db.decks.remove(id)
  _ = db.events.remove_range(:under(id))
}

// A deck as one of its people sees it.
pub data ShownDeck {
  id: Text,
  details: Details,
  plan: Plan,
  prices: PriceList,
  prices_version: Int,
  standing: approval.Standing,
  approved_total: Int?,
  builder_name: Text,
  seats: List<crew.Seat>,
  my_part: Part?,
  allowed: List<access.Action>,
}

export query get(user: User, db: State, now: Now, id: Text) -> ShownDeck {
  // A plan is sent with its own revision, which is what the homeowner's approval names.
  claim if succeeds {
    db.saved_deck(id) is some(shown)
      and result.id == id
      and result.plan == shown.plan
      and (result.prices, result.prices_version) == (shown.prices, shown.prices_version)
      and (result.standing.revision, result.standing.approved_at)
        == (shown.revision, shown.approved_at)
      and result.standing.approval_count == shown.approval_count
      and result.approved_total == shown.approved_total
  }

  saved = access.deck(db, user, id, :view)
  ShownDeck {
    id,
    details: details_of(saved),
    plan: saved.plan,
    prices: saved.prices,
    prices_version: saved.prices_version,
    standing: approval.standing(saved),
    approved_total: saved.approved_total,
    builder_name: account.name_of(db, saved.builder_id),
    seats: crew.seats(db, user, saved, now),
    my_part: saved.crew.part_of(user.id),
    allowed: access.allowed(user, saved),
  }
}

pub data ListedDeck { key id: Text, name: Text, plan: Plan, is_approved: Bool, my_part: Part? }

// `next` is what to pass as `before` for the following page, if there is one.
pub data DeckPage { decks: List<ListedDeck>, next: Text? }

const page_size = 12

// Gives the newest decks first.
export query list(user: User, db: State, before: Text?) -> DeckPage {
  // It lists only decks that the user is on, and calls one approved only if it is.
  claim if succeeds {
    every listed in result.decks {
      db.saved_deck(listed.id) is some(shown)
        and (shown.builder_id == user.id
          or shown.crew.framer == user.id
          or shown.crew.finisher == user.id
          or shown.crew.homeowner == user.id)
        and (listed.name, listed.plan) == (shown.name, shown.plan)
        and listed.is_approved == (shown.approved_at is not none)
    }
  }

  newest_first = db.decks.all_with_key(it => it.person, user.id).reversed()
  page = newest_first.page<ListedDeck>(before else "", page_size, (id, stored) => {
    saved = try access.open(user, stored)
    ListedDeck {
      id,
      name: saved.name,
      plan: saved.plan,
      is_approved: saved.approved_at is not none,
      my_part: saved.crew.part_of(user.id),
    }
  })

  DeckPage { decks: page.items, next: page.next }
}

pub data OfferedDeck { key id: Text, details: Details }

// The decks whose prices may be copied to this one, newest first.
export query price_sources(user: User, db: State, id: Text) -> List<OfferedDeck> {
  // It offers only other decks that the user is the builder of, each by its own name.
  claim if succeeds {
    every it in result {
      db.saved_deck(it.id) is some(shown)
        and it.id != id
        and shown.builder_id == user.id
        and it.details.name == shown.name
    }
  }

  _ = access.deck(db, user, id, :manage)
  var offered = List<OfferedDeck>()
  for other in db.decks.all_with_key(it => it.person, user.id).reversed().keys() {
    if access.price_source(db, user, other, into: id) is some(saved) {
      offered.push(OfferedDeck { id: other, details: details_of(saved) })
    }
  }

  offered
}
