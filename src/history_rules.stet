// How a deck's history has to follow the deck. Each pub function serves one of the rules in
// `State.rules`.
import ../share/parts { Part }
import ./deck { Crew, Deck }
import ./deck_rules { Change }
import ./events { Event, Source }

// What a change may touch, and a line may tell of.
type Topic = start | size | joists | boards | prices | people | approval_given | approval_ended

fn touches(change: Change, topic: Topic) -> Bool {
  after = change.after else return false
  before = change.before else return topic is :start
  match topic {
    :start => false
    :size => after.plan.outline != before.plan.outline
    :joists => after.plan.frame != before.plan.frame
    :boards => after.plan.boards != before.plan.boards
    :prices => after.prices != before.prices
    :people => after.crew != before.crew
    :approval_given => after.approved_at is not none and after.approved_at != before.approved_at
    :approval_ended => after.approved_at is none and before.approved_at is not none
  }
}

fn tells_of(line: Event, topic: Topic) -> Bool {
  match topic {
    :start => line.what is :started
    :size => line.what is :resized(_)
    :joists => line.what is :saved_joists(_)
    :boards => line.what is :saved_boards(_)
    :prices => line.what is :saved_prices | :saved_copied_prices(_)
    :people => line.what is :joined(_) | :left(_) | :removed(_)
    :approval_given => line.what is :approved
    :approval_ended => line.what is :withdrew or line.ended_approval
  }
}

// Someone who is just joining or leaving counts.
pub fn writer_is_on_the_deck(change: Change) -> Bool {
  change.after is not none
    and (is_on(change.before, change.user_id) or is_on(change.after, change.user_id))
}

// This doesn't use `Deck.includes`, so that a slip there can't change both the code and its rule.
fn is_on(saved: Deck?, user_id: Str) -> Bool {
  Deck { builder_id, crew, .. } = saved else return false
  builder_id == user_id
    or crew.framer == user_id
    or crew.finisher == user_id
    or crew.homeowner == user_id
}

pub fn line_is_true(change: Change, line: Event) -> Bool {
  line.at == change.now
    and change.after?.revision == line.revision
    and Topic.all.all(topic => tells_of(line, topic) == touches(change, topic))
    and details_are_true(change, line)
    and line.approved_total
      == if line.what is :approved { change.after?.approved_total } else { none }
}

fn details_are_true(change: Change, line: Event) -> Bool {
  (some(before), some(after)) = (change.before, change.after) else return true
  match line.what {
    :resized(outline) => outline == after.plan.outline
    :saved_joists(count) => count == after.plan.frame.joists.size
    :saved_boards(count) => count == after.plan.boards.joints.size
    :joined(part) => only_adds(before.crew, after.crew, part) == change.user_id
    :left(part) => only_adds(after.crew, before.crew, part) == change.user_id
    :removed(part) => only_adds(after.crew, before.crew, part) is some(id) and id != change.user_id
    :started | :saved_prices | :saved_copied_prices(_) | :approved | :withdrew | :note(_) => true
  }
}

// Whoever has `part` in the fuller crew, if that's all that the smaller one lacks.
fn only_adds(smaller: Crew, fuller: Crew, part: Part) -> Text? {
  match part {
    :framer if smaller == Crew { ..fuller, framer: none } => fuller.framer
    :finisher if smaller == Crew { ..fuller, finisher: none } => fuller.finisher
    :homeowner if smaller == Crew { ..fuller, homeowner: none } => fuller.homeowner
    else => none
  }
}

// `saved` is the deck that has the source's id.
pub fn source_is_true(source: Source, saved: Deck?, writer_id: Str) -> Bool {
  saved is some(found) and found.builder_id == writer_id and found.name == source.name
}

pub fn needs_a_line(change: Change) -> Bool { Topic.all.any(topic => touches(change, topic)) }
