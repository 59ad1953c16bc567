// The first screen has the decks that someone is on, and starts a new one.
import icons { Icon }
import router
import widgets/dialog
import ../../share/lengths
import ../../share/parts { Part }
import ../../src/decks { ListedDeck }
import ./drawing { Thumbnail }
import ./layout { Field, Shell }
import ./status_badge { StatusBadge }

view DecksScreen(before: Text? = none) at "/" in Shell {
  live page = await Server.decks.list(before)
  var is_starting = false

  <title>"Your decks"</title>
  <header>
    <h1>"Your decks"</h1>
    <button class="primary" on.click={@is_starting = true}>
      <Icon name={icons.plus}/>
      "Start a deck"
    </button>
  </header>
  if @page.decks.is_empty() {
    <div class="empty">
      <h2>"No decks yet"</h2>
      <p>"Start one, or open the invitation link that your builder sent you."</p>
    </div>
  }
  <ul class="deck-cards">
    for deck in @page.decks { <DeckCard deck={deck}/> }
  </ul>
  <nav class="row" aria-label="Pages">
    if before is not none { <a href="/">"Newest decks"</a> }
    if @page.next is some(next) {
      <a href="/?before={next}" class="end">"Older decks"</a>
    }
  </nav>
  if @is_starting { <StartDialog on.close={@is_starting = false}/> }
}

view DeckCard(deck: ListedDeck) {
  live outline = deck.plan.outline

  <li class="card">
    <Thumbnail plan={deck.plan}/>
    <h2><a href="/decks/{deck.id}">{deck.name}</a></h2>
    <div class="row">
      <p class="muted">
        "{lengths.show(@outline.width)} × {lengths.show(@outline.depth)} · {deck.my_part?.title else "Builder"}"
      </p>
      <span class="end"><StatusBadge plan={deck.plan} is_approved={deck.is_approved}/></span>
    </div>
  </li>
}

view StartDialog(on.close) {
  <dialog.Dialog aria-label="Start a deck" on.close={on.close()}>
    <form
      on.submit={
        id = await Server.decks.start(form)
        router.push("/decks/{id}?tab=people")
      }
    >
      <h2>"Start a deck"</h2>
      <Field label="Name" name="name" placeholder="14 Alder Street" required autofocus/>
      <div class="field-pair">
        <Field label="Width, along the house" name="width" placeholder="20" required/>
        <Field label="Depth, out from it" name="depth" placeholder="12' 6\"" required/>
      </div>
      <small class="muted">"The boards run along the width. A plain number is in feet."</small>
      <label>
        "Your part"
        <select name="part" value="">
          <option value="">"None, I'm running the job"</option>
          for part in Part.all { <option value={part.name}>{part.title}</option> }
        </select>
      </label>
      <small class="muted">
        "Your part can't be changed later. You'll invite the others next."
      </small>
      <footer>
        <button type="button" on.click={on.close()}>"Cancel"</button>
        <button class="primary">"Start"</button>
      </footer>
    </form>
  </dialog.Dialog>
}
