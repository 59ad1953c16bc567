// The builder's unsaved price list. It's kept as it was typed, so that a bad value stays to be
// corrected. drafts.stet says how it differs from a layer's.
import calls
import widgets/toasts
import ../../share/prices { PriceList }
import ../../share/quotes
import ../../src/decks { ShownDeck }
import ../../src/pricing
import ./drafts { ask_to_cancel_approval }
import ./homeowner { homeowner_name }
import ./money { dollars }
import ./price_form { Entry, PriceForm }

// `copied_from` is the id of the last deck that was copied into it.
data Unsaved { began_from: PriceList, typed: PriceForm, copied_from: Text? = none }

pub helper price_draft(deck: ShownDeck) {
  var unsaved: Unsaved? = none

  pub live typed = @unsaved?.typed else PriceForm(deck.prices)
  live prices = @typed.prices()
  pub live has_changes = @prices != deck.prices
  pub live is_a_copy = @unsaved?.copied_from is not none
  pub live is_saving = save.running

  live was_saved_elsewhere =
    @unsaved is some(work) and work.began_from != deck.prices and not save.running

  pub live has_conflict = @has_changes and @was_saved_elsewhere

  // A draft that changes nothing lasts until another list is saved. If it ended at once, 18.5 would
  // turn into $18.50 as it was being typed.
  task end_finished_draft {
    run while @was_saved_elsewhere and (not @has_changes or @prices == @unsaved?.began_from)

    @unsaved = none
  }

  fn work_so_far() -> Unsaved {
    @unsaved else Unsaved { began_from: deck.prices, typed: @typed }
  }

  pub fn enter(entry: Entry, text: Str) {
    var work = work_so_far()
    work.typed.enter(entry, text)
    @unsaved = work
  }

  pub fn copy_from(source: ShownDeck) {
    var work = work_so_far()
    work.typed.copy_from(source.prices)
    work.copied_from = source.id
    @unsaved = work
  }

  pub fn discard() { @unsaved = none }

  // Lets the draft replace what was saved from another screen.
  pub fn keep_mine() {
    if edit @unsaved is some(work) { work.began_from = deck.prices }
  }

  pub action save() {
    skip if running

    if not @has_changes { return }
    work = copy (@unsaved else return)
    sent = work.typed.prices()
      else fail calls.invalid(work.typed.bad_entries().map(it => it.rule()).join(" "))

    // The yes is sent as the number of the approval that it's for. That's read before the question,
    // since `deck` may have a newer approval by its answer.
    cancels = not quotes.is_covered(deck.plan, sent, deck.approved_total)
    asked_about = if cancels { some(deck.standing.approval_count) } else { none }
    if cancels and not await ask_to_cancel_approval(what_was_approved(deck, sent)) { return }
    await Server.pricing.save(deck.id, work.began_from, sent, asked_about, work.copied_from)

    // They may have gone on typing while it was being sent, but can't have copied.
    if @unsaved == work { @unsaved = none }
    if edit @unsaved is some(later) { (later.began_from, later.copied_from) = (sent, none) }
    toasts.show("Saved.", kind: :success)
  }
}

fn what_was_approved(deck: ShownDeck, prices: PriceList) -> Text {
  approved = deck.approved_total else panic("no list cancels an approval that covers no price")
  outcome: Text = match quotes.total_of(deck.plan, prices) {
    some(total) => "make it {dollars(total)}"
    none => "leave no total"
  }

  "{homeowner_name(deck)} approved {dollars(approved)}, and these prices {outcome}."
}
