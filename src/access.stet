// Who may see and do what. Decks are private rows, so queries and mutations can only get one from
// these functions.
import calls
import server/backend { User }
import server/members { Members }
import server/private_rows { Private }
import server/store
import ../share/parts { Part }
import ./deck { Deck, Invitation }
import ./events { Event, Source }
import ./state { State, invitation_key }

pub type Action = view | change_joists | change_boards | approve | manage | leave

// The first row that matches wins.
table refusal(action: Action, part: Part?, is_builder: Bool) -> Str? {
  :view          | _                | _     => none
  :change_joists | some(:framer)    | _     => none
  :change_joists | _                | _     => "Only the framer can change the joists."
  :change_boards | some(:finisher)  | _     => none
  :change_boards | _                | _     => "Only the finisher can change the boards."
  :approve       | some(:homeowner) | _     => none
  :approve       | _                | _     => "Only the homeowner can approve the plan, or take that back."
  :manage        | _                | true  => none
  :manage        | _                | false => "Only the builder, who started this deck, can do that."
  :leave         | _                | true  => "The builder can't leave a deck."
  :leave         | _                | false => none
}

// Returns none unless the user is on this deck.
pub fn open(user: User, stored: Private<Deck>) -> Deck? {
  claim if result is some(found) {
    found.builder_id == user.id
      or found.crew.framer == user.id
      or found.crew.finisher == user.id
      or found.crew.homeowner == user.id
  }

  found = try stored.read(private_rows.read_as(stored.owner))
  if found.includes(user.id) { found } else { none }
}

// Returns the deck if the user may do `action` to it. A stranger isn't told whether it exists.
pub fn deck(db: State, user: User, id: Str, action: Action) -> Deck {
  missing = calls.not_found("That deck has been deleted, or you aren't on it.")
  stored = db.decks.get(id) else fail missing
  found = open(user, stored) else fail missing
  if refusal_for(user, found, action) is some(reason) { fail calls.forbidden(reason) }
  found
}

// Prices are only copied from another deck that the user is the builder of. Any other is treated as
// one that has been deleted.
pub fn price_source(db: State, user: User, id: Str, into: Str) -> Deck? {
  found = try open(user, try db.decks.get(id))
  if found.builder_id == user.id and id != into { found } else { none }
}

// The page is sent these, so that it offers only what the server would allow.
pub fn allowed(user: User, saved: Deck) -> List<Action> {
  Action.all.filter(action => refusal_for(user, saved, action) is none)
}

fn refusal_for(user: User, saved: Deck, action: Action) -> Str? {
  refusal(action, saved.crew.part_of(user.id), saved.builder_id == user.id)
}

// A page of a deck's history, newest first, with each event's id.
pub fn history(
  db: State,
  user: User,
  id: Str,
  cursor: Str,
  limit: Int,
) -> store.Page<(Text, Event)> {
  claim if succeeds { deck(user: user, id: id) returned _ }

  _ = deck(db, user, id, :view)
  reader = private_rows.read_as(id)
  db.events.all().under(id).reversed().page<(Text, Event)>(cursor, limit, (key, stored) => {
    (key.1, as_shown(db, user, try stored.read(reader)))
  })
}

// Someone who isn't on the deck that prices were copied from mustn't learn that it exists, so they
// get the usual line.
pub fn as_shown(db: State, user: User, line: Event) -> Event {
  if line.what is :saved_copied_prices(from) and not may_know_of(db, user, from, line.user_id) {
    return Event { ..line, what: :saved_prices }
  }

  line
}

fn may_know_of(db: State, user: User, from: Source, builder_id: Str) -> Bool {
  if user.id == builder_id { return true }
  if db.decks.get(from.id) is some(stored) { return open(user, stored) is not none }
  db.last_crews.get(from.id) is some(crew) and crew.part_of(user.id) is not none
}

// Whoever has a code can take the part, so only the builder is shown it.
pub fn invitation_to_show(user: User, saved: Deck, part: Part, now: Moment) -> Invitation? {
  claim if result is not none { saved.builder_id == user.id }

  if saved.builder_id == user.id { saved.open_invitation(part, now) } else { none }
}

pub data Invited { deck_id: Text, deck: Deck, part: Part }

// This is the only way into a deck for someone who isn't on it yet. While the builder's account is
// disabled, nobody can cancel their links, so those are held back.
pub fn by_invitation(db: State, accounts: Members, code: Str, now: Moment) -> Invited {
  claim if succeeds {
    any it in result.deck.invitations {
      it.code == code and it.part == result.part and now < it.expires
    }
  }

  claim if succeeds { accounts.get(result.deck.builder_id)?.disabled == false }

  ended =
    calls.not_found("That invitation has been used or has ended. Ask the builder for a new one.")
  (deck_id, stored) = db.decks.find(it => it.invitation, invitation_key(code)) else fail ended
  found = stored.read(private_rows.read_as(stored.owner)) else fail ended
  invitation =
    found.invitations.first_where(it => it.code == code and now < it.expires) else fail ended
  builder = accounts.get(found.builder_id) else fail ended
  if builder.disabled { fail ended }
  Invited { deck_id, deck: found, part: invitation.part }
}

pub fn check_may_join(user: User, saved: Deck) {
  if saved.includes(user.id) {
    fail calls.forbidden("You're already on this deck, and can't take another part on it.")
  }
}
