// The builder's dialog, which fills their draft from another deck's price list.
import widgets/dialog
import widgets/toasts
import ../../src/decks
import ./price_draft { price_draft }

pub view CopyPricesDialog(id: Text, draft: price_draft, on.close) {
  live sources = Server.decks.price_sources(id)

  action copy_from(source_id: Text) {
    restart if running

    source = await Server.decks.get(source_id)
    draft.copy_from(source)
    toasts.show("Copied from {source.details.name}.")
    await on.close()
  }

  // A reply that came late would overwrite whatever had been typed since.
  fn cancel() {
    copy_from.stop()
    on.close()
  }

  <dialog.Dialog aria-label="Copy prices from another deck" on.close={cancel()}>
    <div class="stack">
      <h2>"Copy prices from another deck"</h2>
      if @sources is some(offered) {
        if offered.is_empty() {
          <p>"There's no deck to copy from, as this is the only one that you're the builder of."</p>
        } else {
          <p class="muted">"Your counts on hand stay as they are, and nothing is saved yet."</p>
          <ul class="sources" aria-busy={copy_from.running}>
            for source in offered {
              <li>
                <button type="button" class="plain" on.click={copy_from(source.id)}>
                  <span>{source.details.name}</span>
                  " "
                  <span class="muted">"{source.details.width} × {source.details.depth}"</span>
                </button>
              </li>
            }
          </ul>
        }
      }
      <footer class="row">
        <button type="button" class="end" on.click={cancel()}>"Cancel"</button>
      </footer>
    </div>
  </dialog.Dialog>
}
