// The drawing, with each person's tools beside it.
import extra/zoomable { Zoomable }
import ../../src/decks { ShownDeck }
import ./approval_card { ApprovalCard }
import ./checks_panel { ChecksPanel }
import ./draft_bar { DraftBar, OutdatedAlert }
import ./drawing { Drawing, Layers }
import ./finisher_tools { FinisherTools }
import ./framer_tools { FramerTools }
import ./plan_draft { plan_draft }
import ./sheet { Sheet }

pub view PlanTab(deck: ShownDeck, draft: plan_draft) {
  live is_framer = deck.allowed.has(:change_joists)
  live is_finisher = deck.allowed.has(:change_boards)
  live has_layer = @is_framer or @is_finisher
  var layers = if deck.allowed.has(:change_joists) { Layers.joists } else { Layers.both }
  var chosen_joist: Int? = none
  var chosen_row = 1

  <div class="workbench">
    <div class="card stack">
      <div class="row toolbar">
        <div class="segmented" role="group" aria-label="Layers">
          for choice in Layers.all {
            <button aria-pressed={choice == @layers} on.click={@layers = choice}>
              {choice.label}
            </button>
          }
        </div>
        if @has_layer { <DraftBar draft={draft}/> }
      </div>
      <OutdatedAlert draft={draft}/>
      <div
        class="sheet"
        style.max-width="{(Sheet(deck.plan.outline).shape() * 64.0).round_to(1)}vh"
      >
        <Zoomable label="Plan"><Drawing plan={draft.plan} layers={@layers}></Drawing></Zoomable>
      </div>
    </div>
    <aside class="stack">
      if not @has_layer or deck.standing.approved_at is not none { <ApprovalCard deck={deck}/> }
      <ChecksPanel plan={draft.plan}/>
      if @is_framer {
        <FramerTools draft={draft} chosen_at={edit @chosen_joist}/>
      }
      if @is_finisher { <FinisherTools draft={draft} row={edit @chosen_row}/> }
    </aside>
  </div>
}
