// These tests break each rule in `State.rules` on purpose. The mutations never do, so nothing else
// would notice if a rule were weakened or removed.
import ../share/plan { Outline, Plan }

const anns_deck = Deck {
  name: "Alder Street",
  builder_id: "ann",
  plan: Plan { outline: Outline { width: 3840, depth: 2304 } },
}

// Returns whether the rules let `user_id` make this edit, starting from a State in which Ann has
// one deck.
fn is_allowed(user_id: Str, role: Int = 0, make_edit: fn(edit State)) -> Bool {
  var before = State {}
  before.decks.insert("1", Private("1", anns_deck))
  var after = copy before, tx = saved_state.fake_tx(user_id, Moment.epoch(), role)
  make_edit(edit after)
  saved_state.run_rules(before, after, edit tx)
  tx.broken_rule is none  // It's an Error, whose text() is the rule's message, or else its name.
}

test "only staff can set someone else's name" {
  expect is_allowed("ann", current => current.names.put("ann", "Ann"))
  expect not is_allowed("bo", current => current.names.put("ann", "Ann"))
  expect is_allowed("bo", Role.staff.rank(), current => current.names.put("ann", "Ann"))
}

test "only its builder starts or changes a deck" {
  expect is_allowed("ann", current => current.decks.remove("1"))
  expect not is_allowed("bo", current => current.decks.remove("1"))
  expect not is_allowed("bo", current => current.decks.put("2", Private("2", anns_deck)))
}
