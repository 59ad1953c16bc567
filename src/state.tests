// These tests break each rule in `State.rules` on purpose. The mutations never do, so nothing else
// would notice if a rule were weakened or removed.
import ../share/plan { Plan, joint_at, plan_of }
import ./deck { Crew, Invitation }

// Bea is its builder. It has an invitation for a homeowner.
fn sample_deck() -> Deck {
  Deck {
    name: "Alder Street",
    builder_id: "bea",
    crew: Crew { framer: "fred", finisher: "fin" },
    plan: plan_of(16, 4, joists: [48], joints: [(1, 48)]),
    invitations: [Invitation { part: :homeowner, code: "code", expires: Moment.epoch() + 1h }],
  }
}

fn event_by(user_id: Str) -> Private<Event> {
  Private("1", Event { user_id, at: Moment.epoch(), what: :started, revision: 1 })
}

// Returns whether the rules let `user_id` make this edit, to a State that has just this deck.
fn is_allowed(user_id: Str, saved: Deck, role: Int = 0, make_edit: fn(edit State)) -> Bool {
  var before = State {}
  before.put_deck("1", saved)
  before.events.put(("1", "a"), event_by("bea"))
  var after = copy before, tx = saved_state.fake_tx(user_id, Moment.epoch(), role)
  make_edit(edit after)
  saved_state.run_rules(before, after, edit tx)
  tx.broken_rule is none
}

// Everyone whom the rules let make this edit to the deck. Sam is a stranger.
fn who_may(saved: Deck = sample_deck(), make_edit: fn(edit Deck)) -> List<Text> {
  var changed = copy saved
  make_edit(edit changed)
  people: List<Text> = ["bea", "fred", "fin", "hana", "sam", ""]
  people.filter(id => is_allowed(id, saved, state => state.put_deck("1", changed)))
}

fn who_may_revise(make_edit: fn(edit Plan)) -> List<Text> {
  who_may(it => {
    make_edit(edit it.plan)
    it.revision += 1
  })
}

test "only staff can set someone else's name" {
  expect is_allowed("ann", sample_deck(), state => state.names.put("ann", "Ann"))
  expect not is_allowed("bo", sample_deck(), state => state.names.put("ann", "Ann"))
  expect is_allowed("bo", sample_deck(), Role.staff.rank(), state => state.names.put("ann", "Ann"))
}

test "only its builder renames, resizes or deletes a deck, or invites people to it" {
  expect who_may(it => { it.name = "Elm Street" }) == ["bea"]
  expect who_may_revise(it => { it.outline.depth += 16 }) == ["bea"]
  expect who_may(it => { it.invitations[0].code = "known" }) == ["bea"]
  expect who_may(it => { it.builder_id = "sam" }).is_empty()
  expect is_allowed("bea", sample_deck(), state => state.decks.remove("1"))
  expect not is_allowed("fred", sample_deck(), state => state.decks.remove("1"))
}

test "nobody starts a deck for someone else, or with someone else on it" {
  empty = Deck { name: "New", builder_id: "bea", crew: Crew {}, plan: plan_of(16, 4) }
  expect is_allowed("bea", sample_deck(), state => state.put_deck("2", empty))
  expect not is_allowed("sam", sample_deck(), state => state.put_deck("2", empty))
  crewed = Deck { ..empty, crew: Crew { finisher: "fin" } }
  expect not is_allowed("bea", sample_deck(), state => state.put_deck("2", crewed))
}

// Makes `user_id` the homeowner, and uses up the invitation.
fn seat(edit saved: Deck, user_id: Str) {
  saved.crew.homeowner = user_id
  saved.invitations.retain(it => it.part is not :homeowner)
}

test "a part is taken by invitation, and ended by its holder or the builder" {
  expect who_may(it => seat(edit it, "hana")) == ["hana"]
  expect who_may(it => seat(edit it, "bea")).is_empty()
  expect who_may(it => { it.crew.framer = "sam" }).is_empty()
  expect who_may(it => { it.crew.framer = none }) == ["bea", "fred"]

  var expired = sample_deck()
  expired.invitations[0].expires = Moment.epoch()
  expect who_may(expired, it => seat(edit it, "hana")).is_empty()
}

test "an invitation works once, and only the builder ends it unused" {
  expect who_may(it => it.invitations.clear()) == ["bea"]
  expect who_may(it => { it.crew.homeowner = "hana" }).is_empty()

  // Whoever takes one part can't end the invitation for another.
  var two_open = sample_deck()
  two_open.crew.framer = none
  two_open.invitations.push(Invitation { ..two_open.invitations[0], part: :framer, code: "other" })
  expect who_may(two_open, it => seat(edit it, "hana")) == ["hana"]
  expect who_may(two_open, it => {
    seat(edit it, "hana")
    it.invitations.clear()
  }).is_empty()
}

test "each layer has one person who may change it" {
  expect who_may_revise(it => { it.frame.joists[0].at += 1 }) == ["fred"]
  expect who_may_revise(it => it.boards.joints.clear()) == ["fin"]
  expect who_may_revise(it => { it.boards.wood = :ipe }) == ["fin"]
}

test "a deck can't be started with a layer already drawn" {
  plan = each(plan_of(16, 4, joists: [48]), plan_of(16, 4, joints: [(1, 48)]))
  drawn = Deck { name: "New", builder_id: "bea", crew: Crew {}, plan }
  expect not is_allowed("bea", sample_deck(), state => state.put_deck("2", drawn))
}

test "a plan can't change without a new revision, or become impossible" {
  expect who_may(it => it.plan.boards.joints.clear()).is_empty()
  expect who_may(it => { it.revision -= 1 }).is_empty()
  expect who_may_revise(it => it.boards.joints.push(joint_at(1, 200))).is_empty()
}

fn with_homeowner(is_approved: Bool) -> Deck {
  var saved = sample_deck()
  saved.crew.homeowner = "hana"
  if is_approved { saved.approved_at = Moment.epoch() }
  saved
}

test "only the homeowner approves, or takes that back" {
  expect who_may(with_homeowner(false), it => { it.approved_at = Moment.epoch() }) == ["hana"]
  expect who_may(with_homeowner(true), it => { it.approved_at = none }) == ["hana"]
}

test "a plan with a hanging joint can't be approved" {
  var hanging = with_homeowner(false)
  hanging.plan.boards.joints.push(joint_at(2, 60))
  expect who_may(hanging, it => { it.approved_at = Moment.epoch() }).is_empty()
}

test "an approval can't outlast its plan" {
  keeps_approval = each(true, false)
  people = who_may(with_homeowner(true), it => {
    it.plan.boards.wood = :ipe
    it.revision += 1
    if not keeps_approval { it.approved_at = none }
  })

  expect people.join(" ") == if keeps_approval { "" } else { "fin" }
}

test "nobody rewrites a deck's history, or adds to it in another's name" {
  expect is_allowed("fin", sample_deck(), state => state.events.put(("1", "b"), event_by("fin")))
  expect not is_allowed(
    "fin",
    sample_deck(),
    state => state.events.put(("1", "b"), event_by("bea")),
  )
  expect not is_allowed(
    "fin",
    sample_deck(),
    state => state.events.put(("1", "a"), event_by("fin")),
  )
  expect not is_allowed("bea", sample_deck(), state => state.events.remove(("1", "a")))
}
