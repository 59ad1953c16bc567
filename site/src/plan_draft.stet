// The framer's or the finisher's unsaved work. It holds only their own layer, so the other one
// follows the server while they work. drafts.stet says how it differs from the price list's.
import calls
import extra/undo
import widgets/toasts
import ../../share/flaws
import ../../share/plan { Boards, Frame, Plan }
import ../../src/decks { ShownDeck }
import ../../src/layers
import ./drafts { ask_to_cancel_approval }
import ./finishing
import ./homeowner { homeowner_name }

type Layer = joists(Frame) | boards(Boards)

data Unsaved { began_from: Layer, layer: Layer }

fn own_layer(deck: ShownDeck, plan: Plan) -> Layer {
  if deck.allowed.has(:change_joists) { :joists(plan.frame) } else { :boards(plan.boards) }
}

// If the deck has shrunk since the layer was drawn, what no longer fits is left out.
fn with_layer(plan: Plan, layer: Layer) -> Plan {
  match layer {
    :joists(frame) => {
      joists = frame.joists.filter(joist => flaws.is_between_rims(joist, plan.outline.width))
      Plan { ..plan, frame: Frame { joists } }
    }
    :boards(boards) => finishing.with_boards(plan, boards)
  }
}

pub helper plan_draft(deck: ShownDeck) {
  var unsaved: Unsaved? = none
  var steps = undo.History<Layer>.new()
  live saved_layer = own_layer(deck, deck.plan)

  pub live plan = if @unsaved is some(work) { with_layer(deck.plan, work.layer) } else { deck.plan }
  pub live has_changes = @plan != deck.plan
  pub live can_undo = @steps.can_undo()
  pub live can_redo = @steps.can_redo()

  live was_saved_elsewhere =
    @unsaved is some(work) and work.began_from != @saved_layer and not save.running

  pub live has_conflict = @has_changes and @was_saved_elsewhere

  // A draft ends once it's the same as what's saved, whichever of them changed. It waits for a save
  // that's on its way, since going back to the old layer is then a change too.
  task end_finished_draft {
    run while @unsaved is not none and not @has_changes and not save.running

    @unsaved = none
  }

  fn show(layer: Layer) {
    began_from = if @has_changes { @unsaved?.began_from else @saved_layer } else { @saved_layer }
    @unsaved = Unsaved { began_from, layer }
  }

  // Fails, with a message for the person, if the plan is impossible.
  pub fn change(changed: Plan) {
    if changed == @plan { return }
    if flaws.first_flaw(changed) is some(flaw) { fail calls.invalid(flaw.explanation()) }
    @steps.record(own_layer(deck, @plan))
    show(own_layer(deck, changed))
  }

  pub fn undo_step() {
    var layer = own_layer(deck, @plan)
    if @steps.undo(edit layer) { show(layer) }
  }

  pub fn redo_step() {
    var layer = own_layer(deck, @plan)
    if @steps.redo(edit layer) { show(layer) }
  }

  pub fn discard() { change(deck.plan) }

  // Lets the draft replace what was saved from another screen.
  pub fn keep_mine() {
    if edit @unsaved is some(work) { work.began_from = @saved_layer }
  }

  pub action save() {
    skip if running

    if not @has_changes { return }

    // Any change to a layer cancels whichever approval stands, so the yes isn't sent with it.
    cancels = deck.standing.approved_at is not none
    if cancels and not await ask_to_cancel_approval(what_was_approved(deck)) { return }
    work = copy (@unsaved else return)
    sent = own_layer(deck, @plan)
    match (work.began_from, sent) {
      (:joists(began_from), :joists(frame)) =>
        await Server.layers.save_frame(deck.id, began_from, frame)
      (:boards(began_from), :boards(boards)) =>
        await Server.layers.save_boards(deck.id, began_from, boards)
      else => panic("a person has only one layer")
    }

    // They may have gone on working while it was being sent.
    if @unsaved?.layer == work.layer { @unsaved = none }
    if edit @unsaved is some(later) { later.began_from = sent }
    toasts.show("Saved.", kind: :success)
  }
}

fn what_was_approved(deck: ShownDeck) -> Text {
  "{homeowner_name(deck)} has approved this plan, and will have to approve it again."
}
