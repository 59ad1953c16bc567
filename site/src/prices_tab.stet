// The price list. The builder edits it, and everyone else on the deck reads it.
import fields
import extra/data_table
import ../../share/lengths { show }
import ../../share/plan { BoardWidth, Wood }
import ../../share/prices { BoardKind }
import ../../src/decks { ShownDeck }
import ./copy_prices { CopyPricesDialog }
import ./drafts { ConflictAlert }
import ./offered_lengths { lengths_to_price }
import ./price_draft { price_draft }
import ./price_form { Entry, board_name }

pub view PricesTab(deck: ShownDeck, draft: price_draft) {
  var is_copying = false
  live may_edit = deck.allowed.has(:manage)

  <form class="price-list" data-never-store="" on.submit={draft.save()}>
    <div class="row">
      <p class="muted">
        if @may_edit {
          "Everyone on this deck can see these prices."
        } else {
          "Only the builder, {deck.builder_name}, can change these prices."
        }
      </p>
      if @may_edit {
        <div class="row end screen-only">
          <button type="button" disabled={draft.is_saving} on.click={@is_copying = true}>
            "Copy prices from…"
          </button>
          <button
            type="button"
            class="ghost"
            disabled={not draft.has_changes and not draft.is_a_copy}
            on.click={draft.discard()}
          >
            "Discard"
          </button>
          <button class="primary" disabled={not draft.has_changes or draft.has_conflict}>
            "Save prices"
          </button>
        </div>
      }
    </div>
    if draft.has_conflict {
      <ConflictAlert
        message="The prices have been saved from another screen since you began."
        discard_label="Use those"
        on.discard={draft.discard()}
        on.keep={draft.keep_mine()}
      />
    }
    <div class="columns">
      <BoardPrices deck={deck} draft={draft} may_edit={@may_edit}/>
      <section class="stack">
        <h2>"Joists, screws, spares and tax"</h2>
        for (entry, label) in other_entries key label {
          <label>{label} <EntryInput draft={draft} entry={entry} readonly={not @may_edit}/></label>
        }
      </section>
    </div>
  </form>
  if @is_copying {
    <CopyPricesDialog id={deck.id} draft={draft} on.close={@is_copying = false}/>
  }
}

const other_entries: List<(Entry, Text)> = [
  (:joist_foot, "Joists, per foot"),
  (:box, "A box of screws"),
  (:box_size, "Screws in a box"),
  (:spares, "Spares"),
  (:tax, "Tax"),
]

view EntryInput(draft: price_draft, entry: Entry, ...input) {
  <input
    inputmode="decimal"
    autocomplete="off"
    value={draft.typed.text_at(entry)}
    on.input={draft.enter(entry, value)}
    ...
  />
}

data LengthLine { length: Int }

LengthLine is fields.Fields

// It opens on the plan's wood and width. The cursor may be in any field, so a new plan never
// changes which board a field is for, or takes one away.
view BoardPrices(deck: ShownDeck, draft: price_draft, may_edit: Bool) {
  live planned = deck.plan.boards
  var wood = deck.plan.boards.wood
  var width = deck.plan.boards.width
  live lengths = lengths_to_price(deck, draft.typed, @wood, @width)
  live is_as_planned = @wood == @planned.wood and @width == @planned.width
  live columns = [
    data_table.column("length", "Length", sortable: false, width: 112, cell_class: "wrap"),
    data_table.column("price", "Price of each", has_data: false),
    data_table.column("on_hand", "On hand", has_data: false),
  ]

  live table = data_table.table(
    @lengths.all.map(length => LengthLine { length }),
    line => "{line.length}",
    @columns,
    is_paged: false,
  )

  <section class="stack">
    <h2>"Deck boards"</h2>
    <div class="field-pair">
      <label>
        "Wood"
        <select value={edit @wood}>
          for choice in Wood.all { <option value={choice.name}>{choice.label}</option> }
        </select>
      </label>
      <label>
        "Width"
        <select value={edit @width}>
          for choice in BoardWidth.all { <option value={choice.name}>{show(choice.face)}</option> }
        </select>
      </label>
    </div>
    <p class="plan-boards" role="status">
      if not @is_as_planned {
        <strong class="warning">
          "The plan uses {show(@planned.width.face)} {@planned.wood.label.lower_ascii()}."
        </strong>
      }
    </p>
    <data_table.Table table={@table} label="Deck boards" cards={false}>
      view cell(line, field) {
        kind = BoardKind { wood: @wood, width: @width, length: line.length }
        match field {
          "price" => <EntryInput
            draft={draft}
            entry={:board_price(kind)}
            aria-label="Price of {board_name(kind)}"
            readonly={not may_edit}
          />
          "on_hand" => <EntryInput
            draft={draft}
            entry={:on_hand(kind)}
            aria-label="{board_name(kind)} on hand"
            readonly={not may_edit}
          />
          else => {
            if @is_as_planned and @planned.stock.has(line.length) {
              <span class="badge primary">"Available"</span>" "
            }
            "{show(line.length)}"
          }
        }
      }
    </data_table.Table>
    if @is_as_planned {
      <small class="muted">"A total needs a price for each length that's available."</small>
    }
  </section>
}
