// These tests break each rule in `State.rules` on purpose. The mutations never do, so nothing else
// would notice if a rule were weakened or removed.
import ../share/plan { Plan, joint_at, plan_of, porch }
import ../share/prices { Price, PriceList, porch_prices }
import ./deck { Invitation }
import ./events { Happening, Source }

// Bea is its builder. It has an invitation for a homeowner.
fn sample_deck() -> Deck {
  Deck {
    name: "Alder Street",
    builder_id: "bea",
    crew: Crew { framer: "fred", finisher: "fin" },
    plan: plan_of(16, 4, joists: [48], joints: [(1, 48)]),
    invitations: [Invitation { part: :homeowner, code: "code", expires: Moment.epoch() + 1h }],
  }
}

// Returns the rule that stops `user_id` making this edit, to a State that has just this deck.
fn broken_rule(user_id: Str, saved: Deck, role: Int = 0, make_edit: fn(edit State)) -> Text? {
  var before = State {}
  before.put_deck("1", saved)
  before.events.put(("1", "a"), Private("1", line_by("bea", :started)))
  broken_between(user_id, before, role, state => make_edit(edit state))
}

fn broken_between(user_id: Str, before: State, role: Int, make_edit: fn(edit State)) -> Text? {
  var after = copy before, tx = saved_state.fake_tx(user_id, Moment.epoch(), role)
  make_edit(edit after)
  saved_state.run_rules(before, after, edit tx)
  tx.broken_rule.map(error => "{error.text()}")
}

fn is_allowed(user_id: Str, saved: Deck, role: Int = 0, make_edit: fn(edit State)) -> Bool {
  broken_rule(user_id, saved, role, state => make_edit(edit state)) is none
}

fn line_by(user_id: Str, what: Happening, revision: Int = 1) -> Event {
  Event { user_id, at: Moment.epoch(), what, revision }
}

fn State.add_line(edit self, line: Event, deck_id: Str = "1") {
  @events.put((deck_id, "b"), Private(deck_id, line))
  @count_line(line)
}

fn State.count_line(edit self, line: Event) {
  @put_tally(line.user_id, tally_rules.cost_of(line.what))
}

fn State.put_tally(edit self, user_id: Str, counts: Tally, at: Moment = Moment.epoch()) {
  @tallies.put((user_id, time.date(at)), counts)
}

// What the history should say of a change.
fn happening(user_id: Str, before: Deck, after: Deck) -> Happening {
  if after.plan.outline != before.plan.outline { return :resized(after.plan.outline) }
  if after.plan.frame != before.plan.frame { return :saved_joists(after.plan.frame.joists.size) }
  if after.plan.boards != before.plan.boards { return :saved_boards(after.plan.boards.joints.size) }
  if after.prices != before.prices { return :saved_prices }
  for part in Part.all {
    (was, now) = (before.crew.holder(part), after.crew.holder(part))
    if was == now { continue }
    return if was is none {
      :joined(part)
    } else if was == user_id {
      :left(part)
    } else {
      :removed(part)
    }
  }

  if after.approved_at == before.approved_at { return :note("Nothing much.") }
  if after.approved_at is none { :withdrew } else { :approved }
}

// Everyone whom the rules let make this edit to the deck, with a proper line in its history. Sam is
// a stranger.
fn who_may(saved: Deck = sample_deck(), make_edit: fn(edit Deck)) -> List<Text> {
  var changed = copy saved
  make_edit(edit changed)
  people: List<Text> = ["bea", "fred", "fin", "hana", "sam", ""]
  people.filter(id => {
    var line = line_by(id, happening(id, saved, changed), changed.revision)
    line.ended_approval = saved.approved_at is not none and changed.approved_at is none
    if line.what is :approved { line.approved_total = changed.approved_total }
    broken = broken_rule(id, saved, state => {
      state.put_deck("1", changed)
      if line.what is not :note(_) { state.add_line(line) }
    })

    // Those rules come last, and mustn't stand in for one that's been weakened.
    expect not (broken else "").contains("history")
    broken is none
  })
}

fn may_start(user_id: Str, started: Deck) -> Bool {
  broken = broken_rule(user_id, sample_deck(), state => {
    state.put_deck("2", started)
    state.add_line(line_by(user_id, :started), deck_id: "2")
  })

  expect not (broken else "").contains("history")
  broken is none
}

fn who_may_revise(make_edit: fn(edit Plan)) -> List<Text> {
  who_may(it => {
    make_edit(edit it.plan)
    it.revision += 1
  })
}

test "only staff can set someone else's name" {
  expect is_allowed("ann", sample_deck(), state => state.names.put("ann", "Ann"))
  expect not is_allowed("bo", sample_deck(), state => state.names.put("ann", "Ann"))
  expect is_allowed("bo", sample_deck(), Role.staff.rank(), state => state.names.put("ann", "Ann"))
}

test "only its builder renames, resizes or deletes a deck, or invites people to it" {
  expect who_may(it => { it.name = "Elm Street" }) == ["bea"]
  expect who_may_revise(it => { it.outline.depth += 16 }) == ["bea"]
  expect who_may(it => { it.invitations[0].code = "known" }) == ["bea"]
  expect who_may(it => { it.builder_id = "sam" }).is_empty()
  expect is_allowed("bea", sample_deck(), state => state.decks.remove("1"))
  expect not is_allowed("fred", sample_deck(), state => state.decks.remove("1"))
}

test "nobody starts a deck for someone else, or with someone else on it" {
  empty = Deck { name: "New", builder_id: "bea", crew: Crew {}, plan: plan_of(16, 4) }
  expect may_start("bea", empty)
  expect not may_start("sam", empty)
  crewed = Deck { ..empty, crew: Crew { finisher: "fin" } }
  expect not may_start("bea", crewed)
}

// Makes `user_id` the homeowner, and uses up the invitation.
fn seat(edit saved: Deck, user_id: Str) {
  saved.crew.homeowner = user_id
  saved.invitations.retain(it => it.part is not :homeowner)
}

test "a part is taken by invitation, and ended by its holder or the builder" {
  expect who_may(it => seat(edit it, "hana")) == ["hana"]
  expect who_may(it => seat(edit it, "bea")).is_empty()
  expect who_may(it => { it.crew.framer = "sam" }).is_empty()
  expect who_may(it => { it.crew.framer = none }) == ["bea", "fred"]

  var expired = sample_deck()
  expired.invitations[0].expires = Moment.epoch()
  expect who_may(expired, it => seat(edit it, "hana")).is_empty()

  // An invitation is for one part, and the builder's own part stays.
  var saved = sample_deck()
  saved.crew = Crew { finisher: "bea" }
  expect who_may(saved, it => { it.crew.framer = "sam" }).is_empty()
  expect who_may(saved, it => { it.crew.finisher = none }).is_empty()
}

test "an invitation works once, and only the builder ends it unused" {
  expect who_may(it => it.invitations.clear()) == ["bea"]
  expect who_may(it => { it.crew.homeowner = "hana" }).is_empty()

  // Whoever takes one part can't end the invitation for another.
  var two_open = sample_deck()
  two_open.crew.framer = none
  two_open.invitations.push(Invitation { ..two_open.invitations[0], part: :framer, code: "other" })
  expect who_may(two_open, it => seat(edit it, "hana")) == ["hana"]
  expect who_may(two_open, it => {
    seat(edit it, "hana")
    it.invitations.clear()
  }).is_empty()
}

test "nobody gets a part while the builder's account is disabled" {
  (is_disabled, is_joining) = (each(true, false), each(true, false))
  var tx = saved_state.fake_tx("", Moment.epoch()), saved = sample_deck()
  saved.builder_id = members.add_account(edit tx, "bea", members.no_password(), database).id
  if is_disabled {
    members.disable(edit tx, saved.builder_id, members.allowed_by_app(), database)
  }

  // Either Hana joins, or Fred leaves.
  var changed = copy saved, before = State {}
  if is_joining { seat(edit changed, "hana") } else { changed.vacate(:framer) }
  user_id = if is_joining { "hana" } else { "fred" }
  before.put_deck("1", saved)
  var after = copy before
  after.put_deck("1", changed)
  after.add_line(line_by(user_id, happening(user_id, saved, changed)))
  saved_state.act_as(edit tx, user_id)
  saved_state.run_rules(before, after, edit tx)
  expect (tx.broken_rule is not none) == (is_disabled and is_joining)
}

test "each layer has one person who may change it" {
  expect who_may_revise(it => { it.frame.joists[0].at += 1 }) == ["fred"]
  expect who_may_revise(it => it.boards.joints.clear()) == ["fin"]
  expect who_may_revise(it => { it.boards.wood = :ipe }) == ["fin"]
}

test "a deck can't be started with a layer already drawn" {
  plan = each(plan_of(16, 4, joists: [48]), plan_of(16, 4, joints: [(1, 48)]))
  drawn = Deck { name: "New", builder_id: "bea", crew: Crew {}, plan }
  expect not may_start("bea", drawn)
}

test "a plan can't change without a new revision, or become impossible" {
  expect who_may(it => it.plan.boards.joints.clear()).is_empty()
  expect who_may(it => { it.revision -= 1 }).is_empty()
  expect who_may_revise(it => it.boards.joints.push(joint_at(1, 200))).is_empty()
}

test "only the builder changes the price list, and each list is a new version" {
  expect who_may(it => it.reprice(porch_prices())) == ["bea"]
  expect who_may(it => { it.prices.tax = 1 }).is_empty()
  expect who_may(it => { it.prices_version -= 1 }).is_empty()
  priced = Deck {
    name: "New",
    builder_id: "bea",
    crew: Crew {},
    plan: plan_of(16, 4),
    prices: porch_prices(),
  }

  expect not may_start("bea", priced)
}

fn approve(edit saved: Deck) {
  saved.approved_at = Moment.epoch()
  saved.approval_count += 1
}

fn with_homeowner(is_approved: Bool) -> Deck {
  var saved = sample_deck()
  saved.crew.homeowner = "hana"
  if is_approved { saved.approved_at = Moment.epoch() }
  saved
}

test "only the homeowner approves, or takes that back" {
  expect who_may(with_homeowner(false), it => approve(edit it)) == ["hana"]
  expect who_may(with_homeowner(true), it => { it.approved_at = none }) == ["hana"]
}

test "each approval is counted" {
  expect who_may(with_homeowner(false), it => { it.approved_at = Moment.epoch() }).is_empty()
  expect who_may(with_homeowner(true), it => {
    it.approved_at = none
    it.approval_count -= 1
  }).is_empty()
}

test "a plan with a hanging joint can't be approved" {
  var hanging = with_homeowner(false)
  hanging.plan.boards.joints.push(joint_at(2, 60))
  expect who_may(hanging, it => approve(edit it)).is_empty()
}

test "an approval can't outlast its plan" {
  keeps_approval = each(true, false)
  people = who_may(with_homeowner(true), it => {
    it.plan.boards.wood = :ipe
    it.revision += 1
    if not keeps_approval { it.approved_at = none }
  })

  expect people.join(" ") == if keeps_approval { "" } else { "fin" }
}

// Its total is $444.36.
fn priced_porch(is_approved: Bool, approved_total: Int? = none) -> Deck {
  Deck { ..with_homeowner(is_approved), plan: porch(), prices: porch_prices(), approved_total }
}

test "an approval is for the total at the time, and its amount never changes" {
  amount = each(some(444_36), some(444_37), none)
  people = who_may(priced_porch(false), it => {
    approve(edit it)
    it.approved_total = amount
  })

  expect people.join(" ") == if amount == 444_36 { "hana" } else { "" }
  expect who_may(priced_porch(true, 500_00), it => { it.approved_total = amount }).is_empty()
}

test "a price list cancels an approval just when the total is higher or missing" {
  (box, is_too_much) = each<(Price?, Bool)>((32_98, false), (33_00, true), (none, true))
  (covers_a_price, cancels) = (each(true, false), each(true, false))
  people = who_may(priced_porch(true, if covers_a_price { 444_36 } else { none }), it => {
    it.prices.box = box
    it.prices_version += 1
    if cancels { it.end_approval() }
  })

  expect people.has("bea") == (cancels == (covers_a_price and is_too_much))
}

// An older deck is read with the defaults of the fields that it lacks.
test "a deck that was approved before there were prices covers no price, and stays approved" {
  var saved = Deck { ..with_homeowner(true), plan: porch() }
  expect saved.approved_total is none and saved.prices == PriceList {}
  expect deck_rules.the_total_is_within_the_approval(none, saved)
  saved.reprice(porch_prices())
  expect saved.approved_at is not none
}

test "an approval's line has its amount" {
  var changed = priced_porch(true, 444_36)
  changed.approval_count += 1
  approved_total = each(some(444_36), some(1), none)
  expect (approved_total == 444_36) == is_allowed("hana", priced_porch(false), state => {
    state.put_deck("1", changed)
    state.add_line(Event { ..line_by("hana", :approved), approved_total })
  })
}

fn note_by(user_id: Str) -> Event { line_by(user_id, :note("Hello")) }

test "nobody rewrites a deck's history, or adds to it in another's name" {
  expect is_allowed("fin", sample_deck(), state => state.add_line(note_by("fin")))

  // The tallies' rules would stop these two as well.
  rule = "nobody rewrites a deck's history, or adds to it in another's name"
  expect broken_rule("fin", sample_deck(), state => state.add_line(note_by("bea"))) == rule
  expect broken_rule(
    "fin",
    sample_deck(),
    state => state.events.put(("1", "a"), Private("1", note_by("fin"))),
  ) == rule
  expect not is_allowed("bea", sample_deck(), state => state.events.remove(("1", "a")))
}

test "only a deck's own people add to its history" {
  people: List<Text> = ["bea", "fred", "fin", "hana", "sam", ""]
  expect people.filter(
    id => is_allowed(id, with_homeowner(false), state => state.add_line(note_by(id)))
  ) == ["bea", "fred", "fin", "hana"]
  expect not is_allowed("bea", sample_deck(), state => state.add_line(note_by("bea"), deck_id: "2"))
}

test "a line can't tell of something that didn't happen" {
  note = note_by("hana")
  untrue = each(
    line_by("hana", :started),
    line_by("hana", :resized(sample_deck().plan.outline)),
    line_by("hana", :saved_joists(1)),
    line_by("hana", :saved_boards(1)),
    line_by("hana", :left(:homeowner)),
    line_by("hana", :saved_prices),
    line_by("hana", :saved_copied_prices(Source { id: "2", name: "Elm" })),
    line_by("hana", :approved),
    line_by("hana", :withdrew),
    Event { ..note, ended_approval: true },
    Event { ..note, revision: 2 },
    Event { ..note, at: Moment.epoch() + 1h },
  )
  expect broken_rule("hana", with_homeowner(true), state => state.add_line(untrue))
    == "a line of history tells just what has happened"
}

// Returns which of these lines the rules would take for an edit.
fn true_lines(
  user_id: Str,
  saved: Deck,
  lines: [Happening],
  make_edit: fn(edit Deck),
) -> List<Happening> {
  var changed = copy saved
  make_edit(edit changed)
  if changed.plan != saved.plan { changed.revision += 1 }
  lines.filter(what => is_allowed(user_id, saved, state => {
    state.put_deck("1", changed)
    state.add_line(line_by(user_id, what, changed.revision))
  }))
}

test "a line has the right size and counts" {
  (was, deeper) = (plan_of(16, 4).outline, plan_of(16, 5).outline)
  lines: List<Happening> = [
    :resized(was),
    :resized(deeper),
    :saved_joists(0),
    :saved_joists(1),
    :saved_boards(0),
    :saved_boards(1),
  ]
  expect true_lines("bea", sample_deck(), lines, it => { it.plan.outline = deeper })
    == [:resized(deeper)]
  expect true_lines("fred", sample_deck(), lines, it => it.plan.frame.joists.clear())
    == [:saved_joists(0)]
  expect true_lines("fin", sample_deck(), lines, it => it.plan.boards.joints.clear())
    == [:saved_boards(0)]
}

test "a line names only another of its writer's own decks, as it's called at the time" {
  var before = State {}, changed = sample_deck()
  changed.reprice(porch_prices())
  before.put_deck("1", sample_deck())
  before.put_deck("hers", Deck { ..sample_deck(), name: "Elm" })
  before.put_deck("his", Deck {
    ..sample_deck(),
    name: "Oak",
    builder_id: "sam",
    crew: Crew { framer: "bea" },
  })

  sources = [
    Source { id: "hers", name: "Elm" },
    Source { id: "hers", name: "Oak" },
    Source { id: "his", name: "Oak" },
    Source { id: "gone", name: "Elm" },
    Source { id: "1", name: "Alder Street" },
  ]

  verdicts = sources.map(
    source => broken_between("bea", before, 0, state => {
      state.put_deck("1", changed)
      state.add_line(line_by("bea", :saved_copied_prices(source)))
    }) is none
  )

  expect verdicts == [true, false, false, false, false]
}

test "a deck's last crew is saved as it's deleted, and never changes" {
  (is_deleted, is_true) = (each(true, false), each(true, false))
  crew = if is_true { sample_deck().crew } else { Crew { framer: "sam" } }
  expect (is_deleted and is_true) == is_allowed("bea", sample_deck(), state => {
    if is_deleted { state.decks.remove("1") }
    state.last_crews.put("1", crew)
  })

  var before = State {}
  before.last_crews.put("1", Crew {})
  expect broken_between("bea", before, 0, state => state.last_crews.put("1", crew)) is not none
  expect broken_between("bea", before, 0, state => state.last_crews.remove("1")) is not none
}

test "a line says who joined, left or was removed" {
  lines = Part.all.flat_map(part => [Happening.joined(part), :left(part), :removed(part)])
  expect true_lines("hana", sample_deck(), lines, it => seat(edit it, "hana"))
    == [:joined(:homeowner)]
  expect true_lines("fred", sample_deck(), lines, it => it.vacate(:framer)) == [:left(:framer)]
  expect true_lines("bea", sample_deck(), lines, it => it.vacate(:finisher))
    == [:removed(:finisher)]
  expect true_lines("bea", sample_deck(), lines, it => { it.crew = Crew {} }).is_empty()
}

test "a change needs its own line, where the deck's people can read it" {
  var saved = with_homeowner(false), changed = with_homeowner(false)
  user_id = each("bea", "fred", "fin", "hana")
  match user_id {
    "bea" => if each(true, false) {
      changed.plan.outline.depth += 16
    } else {
      changed.reprice(porch_prices())
    }
    "fred" => changed.plan.frame.joists.clear()
    "fin" => changed.plan.boards.joints.clear()
    else => match each(0, 1, 2) {
      0 => approve(edit changed)
      1 => saved.approved_at = Moment.epoch()
      else => changed.crew.homeowner = none
    }
  }

  if changed.plan != saved.plan { changed.revision += 1 }
  line = line_by(user_id, happening(user_id, saved, changed), changed.revision)
  rows: List<Private<Event>?> = [
    Private("1", line),
    none,
    Private("1", Event { ..line, what: :note("Nothing to see.") }),
    Private("another deck", line),
  ]

  verdicts = rows.map(row => is_allowed(user_id, saved, state => {
    state.put_deck("1", changed)
    if row is some(added) { state.events.put(("1", "b"), added) }
    if contents(row) is some(added) { state.count_line(added) }
  }))

  expect verdicts == [true, false, false, false]
}

test "a line can't hide that its change ended the approval" {
  var changed = with_homeowner(false)
  changed.plan.boards.wood = :ipe
  changed.revision += 1
  ended_approval = each(true, false)
  expect ended_approval == is_allowed("fin", with_homeowner(true), state => {
    state.put_deck("1", changed)
    state.add_line(Event { ..line_by("fin", :saved_boards(1), 2), ended_approval })
  })
}

const uncounted = "a tally counts just what its account adds to a history"

const out_of_bounds =
  "a day's tally only goes up, on that day, by its own account, and as far as the limits"

// Returns the rule that stops Bea's edit, on a day when she and Fred each have this tally.
fn broken_with_tally(counts: Tally, make_edit: fn(edit State)) -> Text? {
  var before = State {}
  for id in ["1", "2"] {
    before.put_deck(id, sample_deck())
    before.events.put((id, "a"), Private(id, note_by("bea")))
  }

  for user_id in ["bea", "fred"] { before.put_tally(user_id, counts) }
  broken_between("bea", before, 0, state => make_edit(edit state))
}

test "each count goes as far as its limit, and no further" {
  over = each(0, 1)
  var changed = sample_deck()
  changed.plan.outline.depth += 16
  changed.revision += 1
  empty = Deck { name: "New", builder_id: "bea", crew: Crew {}, plan: plan_of(16, 4) }
  (id, saved, line, counts) = match each(0..3) {
    0 => ("3", empty, line_by("bea", :started), Tally { decks: 50 })
    1 => ("1", sample_deck(), note_by("bea"), Tally { notes: 200 })
    else =>
      ("1", changed, line_by("bea", :resized(changed.plan.outline), 2), Tally { changes: 2_000 })
  }

  broken = broken_with_tally(moved(counts, over - 1), state => {
    state.put_deck(id, saved)
    state.add_line(line, deck_id: id)
    state.put_tally("bea", moved(counts, over))
  })

  expect broken == if over == 1 { out_of_bounds } else { none }
}

// Moves whichever count isn't 0.
fn moved(counts: Tally, by: Int) -> Tally {
  Tally {
    decks: if counts.decks > 0 { counts.decks + by } else { 0 },
    notes: if counts.notes > 0 { counts.notes + by } else { 0 },
    changes: if counts.changes > 0 { counts.changes + by } else { 0 },
  }
}

test "nobody gets a count back, or uses up another's or another day's" {
  counts = each(Tally { decks: 5 }, Tally { notes: 5 }, Tally { changes: 5 })
  broken = broken_with_tally(counts, state => match each(0..4) {
    0 => state.put_tally("bea", moved(counts, -1))
    1 => state.tallies.remove(("bea", time.date(Moment.epoch())))
    2 => state.put_tally("fred", moved(counts, 1))
    else => state.put_tally("bea", counts, at: Moment.epoch() + 24h)
  })

  expect broken == out_of_bounds
}

test "a tally counts each line once, under its own limit, and nothing else" {
  (note_count, deletes_a_deck) = (each(0..3), each(false, true))
  counts = Tally { decks: each(0, 1), notes: each(0..3), changes: each(0, 1) }
  broken = broken_with_tally(Tally {}, state => {
    for i in 0..note_count {
      state.events.put(("1", "b{i}"), Private("1", note_by("bea")))
    }

    state.put_tally("bea", counts)
    if deletes_a_deck {
      state.decks.remove("2")
      state.events.remove(("2", "a"))
    }
  })

  is_fair = counts == Tally { notes: note_count } and not (deletes_a_deck and note_count > 0)
  expect broken == if is_fair { none } else { uncounted }
}

test "a release looks at the whole of each deck that it starts with" {
  var saved = with_homeowner(true)
  expect deck_rules.the_plan_is_possible(none, saved)
  expect deck_rules.only_a_ready_plan_is_approved(none, saved)
  saved.plan.boards.joints.push(joint_at(10, 60))
  expect not deck_rules.the_plan_is_possible(none, saved)
  expect not deck_rules.only_a_ready_plan_is_approved(none, saved)
  expect deck_rules.the_total_is_within_the_approval(none, priced_porch(true, 444_36))
  expect not deck_rules.the_total_is_within_the_approval(none, priced_porch(true, 444_35))
}

// Any query can read an index, without going through access.stet.
test "the index of invitations doesn't give their codes away" {
  var saved = sample_deck(), state = State {}
  saved.invitations[0].code = "secret"
  state.put_deck("1", saved)
  keys = state.decks.all_by(it => it.invitation).map(row => copy row.walk_key())
  expect keys.size == 1 and keys[0][..].find_bytes("secret") is none
}
