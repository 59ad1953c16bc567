// Starting a deck, and finding one's own.
import calls
import server/backend { Tx, User }
import server/private_rows { Private }
import ../share/lengths { Feet }
import ../share/plan { Outline, Plan, Side }
import ./access
import ./deck { Deck, DeckName }
import ./state { State }

// What the builder says about a deck.
pub data Details { name: DeckName, width: Feet, depth: Feet }

fn Details.outline(self) -> Outline {
  Outline { width: side(@width, "width"), depth: side(@depth, "depth") }
}

fn side(typed: Feet, field: Str) -> Side {
  Side.of(typed.length) else fail calls.invalid("Enter a {field} from 4' to 60'.", field: field)
}

export mutation start(user: User, edit db: State, edit tx: Tx, details: Details) -> Text {
  id = tx.new_id()
  started = Deck {
    name: details.name,
    builder_id: user.id,
    plan: Plan { outline: details.outline() },
  }

  db.decks.insert(id, Private(id, started))
  id
}

pub data ListedDeck { key id: Text, name: Text, plan: Plan }

// `next` is what to pass as `before` for the following page, if there is one.
pub data DeckPage { decks: List<ListedDeck>, next: Text? }

const page_size = 12

// Gives the newest decks first.
export query list(user: User, db: State, before: Text?) -> DeckPage {
  newest_first = db.decks.all_with_key(it => it.person, user.id).reversed()
  page = newest_first.page<ListedDeck>(before else "", page_size, (id, stored) => {
    saved = try access.open(user, stored)
    ListedDeck { id, name: saved.name, plan: saved.plan }
  })

  DeckPage { decks: page.items, next: page.next }
}
