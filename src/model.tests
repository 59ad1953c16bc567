// Five people take generated steps on one deck, and the server has to agree with a plain model of
// NOTES.md. The rules' proofs say what can't happen, and this also says what has to.
import calls { Edit, Seen }
import json
import server/scenarios { kill, start, stored_rows }
import ../share/parts { Part }
import ../share/plan { Plan, plan_of }
import ../share/prices { Price, PriceList, cedar }
import ./account { joined, signed_in }
import ./approval
import ./crew
import ./decks
import ./history
import ./layers
import ./main { play }
import ./people { set_disabled_by_name }
import ./pricing
import ./team { details, invitation_code, new_team, proposal }

// Bea is the builder, and Sam starts as a stranger.
type Person = bea | fred | fin | hana | sam

// Where the one joist is, or every row's joint: nowhere, at 4' or at 16'.
type Place = nowhere | near | far

// Only the one box of screws costs anything, so that's the total of a plan that's ready.
type Level = unpriced | cheap | dear

table Level.box(self) -> Price? {
  :unpriced => none
  :cheap    => 10_00
  :dear     => 20_00
}

fn Level.prices(self) -> PriceList {
  if self is :unpriced { return PriceList {} }
  PriceList { boards: [cedar(8, 0), cedar(12, 0), cedar(16, 0)], joist_foot: 0, box: @box() }
}

type Action =
  | accept(Part)
  | leave
  | remove(Part)
  | place_joist(Place)
  | place_joints(Place)
  | resize(is_wide: Bool)
  | price(Level, is_copied: Bool, is_stale: Bool)
  | approve(is_stale: Bool)
  | withdraw
  | note

// Most steps that name a person are refused, so the rest go to whoever's job they are. For
// some, Bea's account is disabled until the step is over.
data Step { action: Action, by: Person?, is_bea_disabled: Bool, then_crash: Bool }
type Steps = List<Step> where it.size <= 24

// The deck is 16' wide, which one board crosses, or 20'.
data Layout { is_wide: Bool, joist: Place, joints: Place }

data Model {
  holders: List<Person?> = [some(:fred), some(:fin), some(:hana)],
  layout: Layout = Layout { is_wide: true, joist: :near, joints: :near },
  revision: Int = 3,
  level: Level = :cheap,
  is_approved: Bool = true,
  approved_total: Int? = 10_00,
  lines: Int = 10,  // Two are the other deck's.
  copied_lines: Int = 0,

  // What each person has been charged for today. These few steps never reach a limit.
  notes: List<Int> = [0, 0, 0, 0, 0],
  changes: List<Int> = [1, 3, 2, 2, 0],
}

fn Layout.plan(self) -> Plan {
  inches: List<List<Int>> = [[], [48], [192]]
  joints = inches[Int(@joints)].flat_map(at => List.filled_by(9, i => (i + 1, at)))
  plan_of(if @is_wide { 20 } else { 16 }, 4, joists: inches[Int(@joist)], joints: joints)
}

fn Layout.is_ready(self) -> Bool {
  @joist is not :nowhere and (@joints == @joist or (@joints is :nowhere and not @is_wide))
}

fn Model.part_of(self, who: Person) -> Part? {
  Part.all.first_where(it => @holders[Int(it)] == who)
}

fn Model.includes(self, who: Person) -> Bool { who is :bea or @part_of(who) is not none }

fn Model.usual_person(self, action: Action) -> Person? {
  match action {
    :accept(_) => Person.all.first_where(who => not @includes(who))
    :place_joist(_) => @holders[0]
    :place_joints(_) => @holders[1]
    :approve(_) | :withdraw | :leave => @holders[2]
    else => none
  }
}

// Returns the layout that an action asks for.
fn Layout.after(self, action: Action) -> Layout {
  match action {
    :place_joist(joist) => Layout { ..self, joist }
    :place_joints(joints) => Layout { ..self, joints }
    :resize(is_wide) => Layout { ..self, is_wide }
    else => self
  }
}

fn Model.is_priced_out_by(self, level: Level) -> Bool {
  @approved_total is some(most) and not (level.box() is some(total) and total <= most)
}

fn Model.accepts(self, who: Person, action: Action, is_bea_disabled: Bool) -> Bool {
  if is_bea_disabled and (who is :bea or action is :accept(_)) { return false }
  (part, next) = (@part_of(who), @layout.after(action))
  fits = next.is_wide or (next.joist is not :far and next.joints is not :far)
  match action {
    :accept(wanted) => @holders[Int(wanted)] is none and not @includes(who)
    :leave => part is not none
    :remove(_) => who is :bea
    :price(level, _, is_stale) => who is :bea and not (is_stale and @is_priced_out_by(level))
    :place_joist(_) => part == :framer and fits
    :place_joints(_) => part == :finisher and fits
    :resize(_) => who is :bea and fits
    :approve(is_stale) => part == :homeowner and not is_stale and @layout.is_ready()
    :withdraw => part == :homeowner
    :note => @includes(who)
  }
}

fn Model.take_step(edit self, who: Person, action: Action) {
  before = copy self
  @layout = @layout.after(action)
  match action {
    :accept(part) => @holders[Int(part)] = who
    :leave => @holders = @holders.map(holder => if holder == who { none } else { holder })
    :remove(part) => @holders[Int(part)] = none
    :price(level, _, _) => @level = level
    :approve(_) if not @is_approved =>
      (@is_approved, @approved_total) = (true, @level.box().map(it => Int(it)))
    :withdraw => @is_approved = false
    else => {}
  }

  if @layout != before.layout { @revision += 1 }
  if @layout != before.layout or @holders[2] is none { @is_approved = false }
  if @is_priced_out_by(@level) { @is_approved = false }
  if not @is_approved { @approved_total = none }
  if self == before and action is not :note { return }
  @lines += 1
  if action is :price(_, true, _) { @copied_lines += 1 }
  match action {
    :note => @notes[Int(who)] += 1
    :accept(_) | :place_joist(_) | :place_joints(_) | :resize(_) | :price(_, _, _) | :approve(_) =>
      @changes[Int(who)] += 1
    :leave | :remove(_) | :withdraw => {}
  }
}

// The rows that the server should have saved, in any order. Only Bea has started decks.
fn Model.tallies(self) -> List<Text> {
  Person.all.filter_map(who => {
    (started, notes, changes) =
      (if who is :bea { 2 } else { 0 }, @notes[Int(who)], @changes[Int(who)])
    if started + notes + changes == 0 { return none }
    json.fill(`{"decks":?,"notes":?,"changes":?}`, started, notes, changes)
  })
}

test "the server agrees with a plain model" (steps: Steps) with scenarios {
  set_time_limit(2m)
  play(() => {
    var team = new_team()
    var people = team.everyone() + [joined("Sam")]
    team.save_joists([48])
    team.save_joints(List.filled_by(9, i => (i + 1, 48)))
    team.save_prices(Level.cheap.prices())
    team.approve()

    // Prices are copied from this deck, which only Bea and Fred are on.
    other = team.another_deck(team.builder, "Elm", 12, 8)
    other.seat(team.framer, :framer)
    other_at_first = other.deck()

    var model = Model {}
    for step in steps {
      who = step.by else model.usual_person(step.action) else :bea
      (person, id, shown) = (people[Int(who)], team.id, team.deck())
      next = model.layout.after(step.action)

      // If the part is taken, they try a made-up link.
      code = if step.action is :accept(part) and shown.seats[Int(part)].holder is none {
        invitation_code(team.builder, id, part)
      } else {
        "made-up"
      }

      if step.is_bea_disabled { set_disabled_by_name("Bea", true) }
      reply = match step.action {
        :accept(_) => person.post_call(Server.crew.accept(code))
        :leave => person.post_call(Server.crew.leave(id))
        :remove(part) => {
          holder = shown.seats[Int(part)].holder else crew.Holder { part, user_id: "", name: "" }
          person.post_call(Server.crew.remove(id, Seen.of(holder)))
        }
        :place_joist(_) =>
          person.post_call(Server.layers.save_frame(id, shown.plan.frame, next.plan().frame))
        :place_joints(_) =>
          person.post_call(Server.layers.save_boards(id, shown.plan.boards, next.plan().boards))
        :resize(is_wide) => {
          resized = details("Alder Street", if is_wide { 20 } else { 16 }, 4)
          person.post_call(Server.decks.update(id, Edit.of(shown.details, resized)))
        }
        :price(level, is_copied, is_stale) => {
          source = if is_copied { some(other.id) } else { none }
          asked = shown.standing.approval_count - if is_stale { 1 } else { 0 }
          person.post_call(Server.pricing.save(id, shown.prices, level.prices(), asked, source))
        }
        :approve(is_stale) => {
          var seen = proposal(shown)
          if is_stale { seen.standing.revision -= 1 }
          person.post_call(Server.approval.approve(id, Seen.of(seen)))
        }
        :withdraw => person.post_call(Server.approval.withdraw(id, Seen.of(shown.standing)))
        :note => person.post_call(Server.history.add_note(id, "Hello"))
      }

      if model.accepts(who, step.action, step.is_bea_disabled) {
        expect 200 <= reply.status() < 300
        model.take_step(who, step.action)
      } else {
        expect 400 <= reply.status() < 500
      }

      if step.is_bea_disabled {
        set_disabled_by_name("Bea", false)
        team.builder = signed_in("Bea")
        people[0] = team.builder
      }

      if step.then_crash {
        kill()
        start([])
      }

      deck = team.deck()
      expect deck.plan == model.layout.plan() and deck.standing.revision == model.revision
      expect (deck.standing.approved_at is not none) == model.is_approved
      expect deck.prices == model.level.prices() and deck.approved_total == model.approved_total
      expect deck.seats.map(seat => seat.holder?.name.lower_ascii())
        == model.holders.map(it => it.map(holder => Text(holder.name)))
      expect stored_rows("events").size == model.lines
      expect stored_rows("tallies").map(row => copy row.value).sorted() == model.tallies().sorted()
      expect team.builder.send(Server.decks.get(other.id)) == other_at_first
      for viewer in Person.all {
        if model.includes(viewer) {
          lines = team.lines(people[Int(viewer)])
          expect lines.count(it => it.what is :saved_copied_prices(_))
            == if viewer is :bea | :fred { model.copied_lines } else { 0 }
        }

        listed =
          people[Int(viewer)].send(Server.decks.list(none)).decks.filter(it => it.id != other.id)
        expect listed.map(it => (it.my_part, it.is_approved))
          == if model.includes(viewer) { [(model.part_of(viewer), model.is_approved)] } else { [] }
      }
    }
  })
}
