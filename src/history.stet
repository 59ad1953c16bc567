// Who did what to a deck, and the notes that its people leave for each other.
import server/backend { Tx, User }
import server/private_rows { Private }
import ./access
import ./account
import ./deck { Deck }
import ./events { Event, Happening, NoteText }
import ./quotas
import ./state { State }

// Saves a deck, with a line in its history if it has changed.
pub fn save_change(
  edit db: State,
  edit tx: Tx,
  id: Str,
  before: Deck,
  after: Deck,
  what: Happening,
) {
  if after == before { return }
  db.put_deck(id, after)
  ended_approval = before.approved_at is not none and after.approved_at is none
  approved_total = if what is :approved { after.approved_total } else { none }
  record(edit db, edit tx, id, what, after.revision, ended_approval, approved_total)
}

// Fails if the user is at the day's limit. Call it last, so that any other refusal comes first.
pub fn record(
  edit db: State,
  edit tx: Tx,
  id: Str,
  what: Happening,
  revision: Int,
  ended_approval: Bool = false,
  approved_total: Int? = none,
) {
  quotas.charge(edit db, tx, what)
  event = Event { user_id: tx.user_id, at: tx.now, what, revision, ended_approval, approved_total }
  db.events.insert((id, tx.new_id()), Private(id, event))
}

export mutation add_note(user: User, edit db: State, edit tx: Tx, id: Text, text: NoteText) {
  saved = access.deck(db, user, id, :view)
  record(edit db, edit tx, id, :note(text), saved.revision)
}

pub data Entry {
  key id: Text,
  name: Text,
  at: Moment,
  what: Happening,
  revision: Int,
  ended_approval: Bool,
  approved_total: Int?,
}

// `next` is what to pass as `before` for the following page, if there is one.
pub data HistoryPage { entries: List<Entry>, next: Text? }

const page_size = 30

// Gives the newest entries first.
export query list(user: User, db: State, id: Text, before: Text?) -> HistoryPage {
  page = access.history(db, user, id, before else "", page_size)
  entries = page.items.map(((event_id, event)) => Entry {
    id: event_id,
    name: account.name_of(db, event.user_id),
    at: event.at,
    what: event.what,
    revision: event.revision,
    ended_approval: event.ended_approval,
    approved_total: event.approved_total,
  })

  HistoryPage { entries, next: page.next }
}
