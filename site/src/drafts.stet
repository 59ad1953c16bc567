// What a layer's draft (plan_draft.stet) and the price list's (price_draft.stet) have in common.
// Only a layer has Undo. Both ask before they cancel an approval, but only the builder's yes is
// tied to the one approval that was asked about.
import widgets/dialog

// `detail` says what was approved.
pub fn ask_to_cancel_approval(detail: Str) -> Bool {
  await dialog.confirm(
    "Cancel the approval?",
    detail: detail,
    accept: "Save anyway",
    decline: "Don't save",
  )
}

// A draft has a conflict if it has changes, and something else has been saved from another screen
// since it began. It can't be saved until its author has chosen between the two.
pub view ConflictAlert(message: Str, discard_label: Str, on.discard, on.keep) {
  <div class="alert warning row" role="alert">
    <p>{message}</p>
    <button type="button" on.click={on.discard()}>{discard_label}</button>
    <button type="button" on.click={on.keep()}>"Keep mine"</button>
  </div>
}
