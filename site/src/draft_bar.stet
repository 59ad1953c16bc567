// The buttons that undo, discard and save a layer's draft.
import icons { Icon }
import ./plan_draft { plan_draft }

pub view DraftBar(draft: plan_draft) {
  <div class="row end draft-bar">
    <button
      class="ghost icon"
      aria-label="Undo"
      data-tip="Undo"
      disabled={not draft.can_undo}
      on.click={draft.undo_step()}
    >
      <Icon name={icons.undo_2}/>
    </button>
    <button
      class="ghost icon"
      aria-label="Redo"
      data-tip="Redo"
      disabled={not draft.can_redo}
      on.click={draft.redo_step()}
    >
      <Icon name={icons.redo_2}/>
    </button>
    <button class="ghost" disabled={not draft.has_changes} on.click={draft.discard()}>
      "Discard"
    </button>
    <button
      class="primary"
      disabled={not draft.has_changes or draft.has_conflict}
      on.click={draft.save()}
    >
      "Save"
    </button>
  </div>
}
