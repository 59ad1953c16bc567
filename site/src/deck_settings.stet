// The builder's dialog, which renames, resizes or deletes a deck.
import calls
import editing { Draft }
import router
import widgets/dialog
import ../../src/decks { ShownDeck }
import ./layout { Field }

pub view DeckSettings(deck: ShownDeck, on.close) {
  var draft = Draft.of(deck.details)
  live decision = calls.deciding_on(deck.standing)

  fn delete() {
    detail = "Its plan, notes and history go for everyone, and can't be brought back."
    if await dialog.confirm(
      "Delete {deck.details.name}?",
      detail: detail,
      accept: "Delete",
      is_destructive: true,
    ) {
      await Server.decks.delete(deck.id, @decision.seen)
      router.push("/")
    }
  }

  <dialog.Dialog aria-label="Edit this deck" on.close={on.close()}>
    <form
      edits={edit @draft}
      key={deck.id}
      on.submit={
        await Server.decks.update(deck.id, form)
        on.close()
      }
    >
      <h2>"Edit this deck"</h2>
      <Field label="Name" value={edit @draft.name} required autofocus/>
      <div class="field-pair">
        <Field label="Width, along the house" value={edit @draft.width} required/>
        <Field label="Depth, out from it" value={edit @draft.depth} required/>
      </div>
      <small class="muted">
        "Joists and joints stay where they are, measured from the left edge."
      </small>
      if deck.standing.approved_at is not none {
        <p class="alert warning">"A new size cancels the homeowner's approval."</p>
      }
      <footer>
        <button type="button" class="ghost danger apart" on.click={await delete()}>
          "Delete deck"
        </button>
        <button type="button" on.click={on.close()}>"Cancel"</button>
        <button class="primary">"Save changes"</button>
      </footer>
    </form>
  </dialog.Dialog>
}
