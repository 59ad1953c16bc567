// The drawing, with each person's tools beside it.
import icons { Icon }
import ../../src/decks { ShownDeck }
import ./approval_card { ApprovalCard }
import ./canvas { Canvas }
import ./checks_panel { ChecksPanel }
import ./draft_bar { DraftBar }
import ./drafts { ConflictAlert }
import ./drawing { Layers }
import ./finisher_tools { FinisherTools }
import ./framer_tools { FramerTools }
import ./plan_draft { plan_draft }
import ./pointing { Tool }
import ./total_card { TotalCard }

fn tool_for(deck: ShownDeck) -> Tool? {
  if deck.allowed.has(:change_joists) { return :joists }
  if deck.allowed.has(:change_boards) { :joints } else { none }
}

table hint_for(tool: Tool) -> Str {
  :joists => "Click the deck to add a joist. Drag one to move it, or click it for more."
  :joints => "Click a row to add a joint on the nearest joist. Drag one to move it, or click it to take it out. Click a row's number to see its pieces."
}

table finger_rule_for(tool: Tool) -> Str {
  :joists => "With a finger, tap a joist to choose it, then drag it sideways."
  :joints => "With a finger, drag a joint sideways."
}

const looking_rule = "A swipe up or down never moves one. Pinch to zoom. Once zoomed in, a swipe that isn't a drag pans."

pub view PlanTab(deck: ShownDeck, draft: plan_draft) {
  live tool = tool_for(deck)
  var layers = if tool_for(deck) is some(:joists) { Layers.joists } else { Layers.both }
  var chosen_joist: Int? = none
  var chosen_row = 1

  <div class="workbench">
    <div class="card stack">
      <div class="row toolbar">
        <div class="segmented" role="group" aria-label="Layers">
          for choice in Layers.all {
            <button aria-pressed={choice == @layers} on.click={@layers = choice}>
              {choice.label}
            </button>
          }
        </div>
        if @tool is none {
          <button class="ghost end" on.click={Window.print()}>
            <Icon name={icons.printer}/>"Print"
          </button>
        } else {
          <DraftBar draft={draft}/>
        }
      </div>
      if draft.has_conflict {
        <ConflictAlert
          message="This layer has been saved from another screen since you began."
          discard_label="Use that one"
          on.discard={draft.discard()}
          on.keep={draft.keep_mine()}
        />
      }
      <Canvas
        draft={draft}
        layers={@layers}
        tool={@tool}
        chosen_joist={edit @chosen_joist}
        chosen_row={edit @chosen_row}
      />
      if @tool is some(tool) {
        <p class="muted hint">{hint_for(tool)}<br/>"{finger_rule_for(tool)} {looking_rule}"</p>
      }
    </div>
    <aside class="stack">
      if @tool is none or (deck.standing.approved_at is not none and not draft.has_changes) {
        <ApprovalCard deck={deck}/>
      } else {
        <TotalCard plan={draft.plan} prices={deck.prices}/>
      }
      <ChecksPanel plan={draft.plan}/>
      <div class="stack tools">
        if @tool is some(:joists) {
          <FramerTools draft={draft} chosen_at={edit @chosen_joist}/>
        }
        if @tool is some(:joints) {
          <FinisherTools draft={draft} prices={deck.prices} row={edit @chosen_row}/>
        }
      </div>
    </aside>
  </div>
}
