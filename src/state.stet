// What the server saves, and the rules that it follows. Rows are held in memory, and each change is
// synced to a log on disk before the reply is sent.
import sha256
import time
import server/members
import server/private_rows { Private }
import server/saved_state
import server/store
import ../share/parts { Part }
import ./deck { Crew, Deck }
import ./deck_rules
import ./events { Event }
import ./history_rules
import ./roles { Role }
import ./tally { Tally }
import ./tally_rules

// A form shows the message that follows each `where`.
pub type UserName = Text
  where not it.is_blank() and it.char_count() <= 100, "Enter a name of up to 100 characters."

pub data DeckIndexes { person: store.Index<Text>, invitation: store.Index<[u8; 32]> }

// Any code can read an index's keys, so an invitation is found by its code's hash.
pub fn invitation_key(code: Str) -> [u8; 32] { sha256.sha256(code) }

pub DeckIndexes is store.Indexes<Text, Private<Deck>> {
  fn add_keys(edit self, _id: Text, stored: Private<Deck>) {
    saved = stored.read_for_index(@person)
    @person.add(saved.builder_id)
    for part in Part.all {
      if saved.crew.holder(part) is some(id) and id != saved.builder_id { @person.add(id) }
    }

    for invitation in saved.invitations { @invitation.add_unique(invitation_key(invitation.code)) }
  }
}

// `source` is the id of the deck that a line's prices were copied from.
pub data EventIndexes { source: store.Index<Text> }

pub EventIndexes is store.Indexes<(Text, Text), Private<Event>> {
  fn add_keys(edit self, _key: (Text, Text), stored: Private<Event>) {
    if stored.read_for_index(@source).what is :saved_copied_prices(from) { @source.add(from.id) }
  }
}

// A private row's owner is its deck's id, and access.stet decides who may look inside.
pub type State {
  // By user id. Show these to others, and not email addresses.
  pub names: store.Table<Text, UserName> = store.Table(),
  pub decks: store.Table<Text, Private<Deck>, store.InMemory, DeckIndexes> = store.Table(),
  // By deck and id.
  pub events: store.Table<(Text, Text), Private<Event>, store.InMemory, EventIndexes> =
    store.Table(),
  // By user id and date in UTC. A history can't stand in for these, since it goes with its deck.
  pub tallies: store.Table<(Text, time.Date), Tally> = store.Table(),
  // By the id of a deleted deck that another's history names. These people may still read its name.
  pub last_crews: store.Table<Text, Crew> = store.Table(),
}

pub State is store.Tables

pub const database = saved_state.Database<State>.new()

// Users sign in with an email address that they've shown is theirs. Their session is in a cookie.
pub const store_options: saved_state.Options = saved_state.Options {
  members: members.Options {
    token_transport: :cookie,
    names: :confirmed_emails,
    // So that an admin who leaves can be removed by another. Any admin can then demote or disable
    // the rest.
    top_role: Role.admin.rank(),
  },
}

pub State is saved_state.Stored {
  keeps_members = true
  keeps_jobs = true
  staff_role = Role.staff.rank()  // The lowest rank for an export that takes `Staff`.

  // This runs after every change, whichever mutation, job or sign-up made it. If a rule is broken,
  // nothing is saved.
  fn rules(before: State, after: State, edit tx: saved_state.Tx) {
    State { names, decks, events, tallies, last_crews } = after

    only_own_name = names.all_changes(before.names, (member_id, _, _) => member_id == tx.user_id)
    tx.guard_rule(
      "only staff can set someone else's name",
      only_own_name or tx.role >= Role.staff.rank(),
    )

    kept_builder = tx.keeps_rule(
      "only its builder starts, renames, resizes or deletes a deck, or invites people to it",
      all_decks(before, after, tx, deck_rules.builder_runs_the_deck),
    )
    proved require kept_builder

    kept_parts = tx.keeps_rule(
      "a part is taken by invitation, and ended by its holder or the builder",
      all_decks(before, after, tx, deck_rules.parts_go_by_invitation),
    )
    proved require kept_parts

    kept_invitations = tx.keeps_rule(
      "an invitation works once, and only the builder ends it unused",
      all_decks(before, after, tx, deck_rules.an_invitation_works_once),
    )
    proved require kept_invitations

    kept_out = tx.keeps_rule(
      "nobody gets a part while the builder's account is disabled",
      all_decks(before, after, tx, change => deck_rules.builder_can_let_in(change, tx.members)),
    )
    proved require kept_out

    kept_joists = tx.keeps_rule(
      "only the framer changes the joists",
      all_decks(before, after, tx, deck_rules.only_the_framer_changes_joists),
    )
    proved require kept_joists

    kept_boards = tx.keeps_rule(
      "only the finisher changes the boards",
      all_decks(before, after, tx, deck_rules.only_the_finisher_changes_boards),
    )
    proved require kept_boards

    kept_prices = tx.keeps_rule(
      "only the builder changes the price list, and each list is a new version",
      all_decks(before, after, tx, deck_rules.only_the_builder_changes_prices),
    )
    proved require kept_prices

    kept_revisions = tx.keeps_rule(
      "a revision number stands for one plan",
      all_decks(before, after, tx, deck_rules.each_plan_is_a_new_revision),
    )
    proved require kept_revisions

    kept_canceling = tx.keeps_rule(
      "a change to the plan or the homeowner cancels the approval",
      all_decks(before, after, tx, deck_rules.a_change_cancels_approval),
    )
    proved require kept_canceling

    kept_decider = tx.keeps_rule(
      "only the homeowner approves, or takes that back",
      all_decks(before, after, tx, deck_rules.only_the_homeowner_decides),
    )
    proved require kept_decider

    kept_count = tx.keeps_rule(
      "each approval is counted",
      all_decks(before, after, tx, deck_rules.each_approval_is_counted),
    )
    proved require kept_count

    kept_amount = tx.keeps_rule(
      "an approval is for the total at the time, and its amount never changes",
      all_decks(before, after, tx, deck_rules.an_approval_keeps_its_total),
    )
    proved require kept_amount

    only_grows = events.all_changes(before.events, (key, old_row, new_row) => {
      if old_row is none {
        contents(new_row)?.user_id == tx.user_id
      } else {
        new_row is none and not decks.has(key.0)
      }
    })

    kept_history =
      tx.keeps_rule("nobody rewrites a deck's history, or adds to it in another's name", only_grows)
    proved require kept_history

    kept_writers = tx.keeps_rule(
      "only a deck's own people add to its history",
      all_new_lines(before, after, tx, (change, _) => history_rules.writer_is_on_the_deck(change)),
    )
    proved require kept_writers

    kept_truth = tx.keeps_rule(
      "a line of history tells just what has happened",
      all_new_lines(before, after, tx, history_rules.line_is_true),
    )
    proved require kept_truth

    has_true_sources = events.all_changes(before.events, (key, _, new_row) => {
      :saved_copied_prices(source) = contents(new_row)?.what else return true
      source.id != key.0
        and history_rules.source_is_true(source, contents(before.decks.get(source.id)), tx.user_id)
    })

    kept_sources = tx.keeps_rule(
      "a line of history names only another of its writer's own decks, as it's called at the time",
      has_true_sources,
    )
    proved require kept_sources

    has_true_crews = last_crews.all_changes(before.last_crews, (id, _, new_row) => {
      not decks.has(id) and contents(before.decks.get(id)) is some(was) and new_row == was.crew
    })

    kept_crews = tx.keeps_rule(
      "a deck's last crew is saved as it's deleted, and never changes",
      has_true_crews,
    )
    proved require kept_crews

    is_recorded = decks.all_changes(before.decks, (id, old_row, new_row) => {
      events.count_under(id) > before.events.count_under(id)
        or not history_rules.needs_a_line(change_of(old_row, new_row, tx))
    })

    kept_record = tx.keeps_rule(
      "each change to a plan, its prices, its approval or its people is in the history",
      is_recorded,
    )
    proved require kept_record

    is_within_limits = tallies.all_changes(before.tallies, (key, old_row, new_row) => {
      key.0 == tx.user_id
        and key.1 == time.date(tx.now)
        and tally_rules.stays_within_limits(old_row else Tally {}, new_row else return false)
    })

    kept_limits = tx.keeps_rule(
      "a day's tally only goes up, on that day, by its own account, and as far as the limits",
      is_within_limits,
    )
    proved require kept_limits

    kept_tallies = tx.keeps_rule(
      "a tally counts just what its account adds to a history",
      is_tallied(before, after, tx),
    )
    proved require kept_tallies
  }

  // These run after every change too. A release also tests them on all the decks that it starts
  // with, since an upgrade or a new limit could break them without any change being made.
  fn invariants(before: State, after: State, edit checks: saved_state.Checks) {
    kept_possible = checks.keeps_rule(
      "nothing in a plan overlaps, is too short or is off the deck",
      all_saved_decks(before, after, deck_rules.the_plan_is_possible),
    )
    proved require kept_possible

    kept_ready = checks.keeps_rule(
      "no plan is approved with a hanging joint, a piece too long or no joists",
      all_saved_decks(before, after, deck_rules.only_a_ready_plan_is_approved),
    )
    proved require kept_ready

    kept_total = checks.keeps_rule(
      "no approval of a price stands while the total is higher or missing",
      all_saved_decks(before, after, deck_rules.the_total_is_within_the_approval),
    )
    proved require kept_total
  }
}

// Whether `rule` is true of each deck that has changed.
inline fn all_decks(
  before: State,
  after: State,
  tx: saved_state.Tx,
  rule: fn(deck_rules.Change) -> Bool,
) -> Bool {
  after.decks.all_changes(
    before.decks,
    (_, old_row, new_row) => rule(change_of(old_row, new_row, tx)),
  )
}

// Whether `rule` is true of each deck that has been added or edited.
inline fn all_saved_decks(before: State, after: State, rule: fn(Deck?, Deck) -> Bool) -> Bool {
  after.decks.all_changes(before.decks, (_, old_row, new_row) => {
    rule(contents(old_row), contents(new_row) else return true)
  })
}

// Whether `rule` is true of each line that's added to a history, and of what its deck went through.
inline fn all_new_lines(
  before: State,
  after: State,
  tx: saved_state.Tx,
  rule: fn(deck_rules.Change, Event) -> Bool,
) -> Bool {
  after.events.all_changes(before.events, (key, _, new_row) => {
    line = contents(new_row) else return true
    new_row?.owner == key.0
      and rule(change_of(before.decks.get(key.0), after.decks.get(key.0), tx), line)
  })
}

// Whether the user's tally has gone up by just what the new lines of history cost.
inline fn is_tallied(before: State, after: State, tx: saved_state.Tx) -> Bool {
  (was, now) = (before.tally(tx.user_id, tx.now), after.tally(tx.user_id, tx.now))
  if after.events.all_changes(before.events, (_, _, new_row) => new_row is none) {
    return now == was
  }

  // Lines that were deleted in the same change would hide new ones from the totals.
  after.events.all_old_rows(before.events, _ => false)
    and now.decks == was.decks + after.events.total_change(before.events, decks_in)
    and now.notes == was.notes + after.events.total_change(before.events, notes_in)
    and now.changes == was.changes + after.events.total_change(before.events, changes_in)
}

// These have names because a proof can't follow a total over a closure.
fn decks_in(row: Private<Event>) -> Int { cost_of(row).decks }
fn notes_in(row: Private<Event>) -> Int { cost_of(row).notes }
fn changes_in(row: Private<Event>) -> Int { cost_of(row).changes }

fn cost_of(row: Private<Event>) -> Tally {
  tally_rules.cost_of(contents(row)?.what else return Tally {})
}

fn change_of(
  old_row: Private<Deck>?,
  new_row: Private<Deck>?,
  tx: saved_state.Tx,
) -> deck_rules.Change {
  deck_rules.Change {
    before: contents(old_row),
    after: contents(new_row),
    user_id: tx.user_id,
    now: tx.now,
  }
}

// The rules have to look inside every row. Nothing else may call this.
fn contents<T: Copy>(row: Private<T>?) -> T? {
  stored = try row
  stored.read(private_rows.read_as(stored.owner))
}

// The deck that's saved under `id`, for a claim to speak of.
pub spec fn State.saved_deck(self, id: Str) -> Deck? { contents(@decks.row(id)) }

pub fn State.put_deck(edit self, id: Str, take saved: Deck) { @decks.put(id, Private(id, saved)) }

// What an account has added on the day that `now` is in.
pub fn State.tally(self, user_id: Str, now: Moment) -> Tally {
  @tallies.get((user_id, time.date(now))) else Tally {}
}
