// The buttons that undo, discard and save a draft.
import icons { Icon }
import ./plan_draft { plan_draft }

pub view DraftBar(draft: plan_draft) {
  <div class="row end draft-bar">
    <button
      class="ghost icon"
      aria-label="Undo"
      data-tip="Undo"
      disabled={not draft.can_undo}
      on.click={draft.undo_step()}
    >
      <Icon name={icons.undo_2}/>
    </button>
    <button
      class="ghost icon"
      aria-label="Redo"
      data-tip="Redo"
      disabled={not draft.can_redo}
      on.click={draft.redo_step()}
    >
      <Icon name={icons.redo_2}/>
    </button>
    <button class="ghost" disabled={not draft.has_changes} on.click={draft.discard()}>
      "Discard"
    </button>
    <button
      class="primary"
      disabled={not draft.has_changes or draft.is_outdated}
      on.click={draft.save()}
    >
      "Save"
    </button>
  </div>
}

pub view OutdatedAlert(draft: plan_draft) {
  if draft.is_outdated {
    <div class="alert warning row" role="alert">
      <p>"This layer has been saved from another screen since you began."</p>
      <button on.click={draft.discard()}>"Use that one"</button>
      <button on.click={draft.keep_mine()}>"Keep mine"</button>
    </div>
  }
}
