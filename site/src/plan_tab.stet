// The drawing, with each person's tools beside it.
import extra/zoomable { Zoomable }
import ../../src/decks { ShownDeck }
import ./approval_card { ApprovalCard }
import ./checks_panel { ChecksPanel }
import ./drawing { Drawing, Layers }
import ./sheet { Sheet }

pub view PlanTab(deck: ShownDeck) {
  var layers = if deck.my_part is some(:framer) { Layers.joists } else { Layers.both }

  <div class="workbench">
    <div class="card stack">
      <div class="row toolbar">
        <div class="segmented" role="group" aria-label="Layers">
          for choice in Layers.all {
            <button aria-pressed={choice == @layers} on.click={@layers = choice}>
              {choice.label}
            </button>
          }
        </div>
      </div>
      <div
        class="sheet"
        style.max-width="{(Sheet(deck.plan.outline).shape() * 66.0).round_to(1)}vh"
      >
        <Zoomable label="Plan"><Drawing plan={deck.plan} layers={@layers}></Drawing></Zoomable>
      </div>
    </div>
    <aside class="stack"><ApprovalCard deck={deck}/><ChecksPanel plan={deck.plan}/></aside>
  </div>
}
