// One deck.
import icons { Icon }
import router
import widgets/shortcuts { Command }
import widgets/tabs
import ../../src/decks
import ./cuts_tab { CutsTab }
import ./deck_settings { DeckSettings }
import ./history_tab { HistoryTab }
import ./layout { Shell }
import ./people_tab { PeopleTab }
import ./plan_draft { plan_draft }
import ./plan_tab { PlanTab }
import ./price_draft { price_draft }
import ./prices_tab { PricesTab }
import ./status_badge { StatusBadge }

table Tab | label: Str {
  plan    | "Plan"
  cuts    | "Cut list"
  prices  | "Prices"
  history | "Notes and history"
  people  | "People"
}

type Shortcut = undo | redo | save

const commands: List<Command<Shortcut>> = [
  Command { id: Shortcut.undo, label: "Undo", keys: "mod+z" },
  Command { id: Shortcut.redo, label: "Redo", keys: "mod+shift+z" },
  Command { id: Shortcut.save, label: "Save", keys: "mod+s" },
]

view DeckScreen(id: Text, edit tab: Tab = :plan) at "/decks/{id}" in Shell {
  live deck = await Server.decks.get(id)

  // A draft belongs to a part. Otherwise a framer who came back as the homeowner could approve the
  // saved plan while looking at their old draft.
  <DeckTabs key={@deck.my_part?.name else "builder"} deck={@deck} tab={edit @tab}/>
}

view DeckTabs(deck: decks.ShownDeck, edit tab: Tab) {
  live draft = plan_draft(deck)
  live new_prices = price_draft(deck)
  live has_changes = @draft.has_changes or @new_prices.has_changes
  var listener = shortcuts.Listener()

  task guard_unsaved_work {
    run while @has_changes

    await router.ask_before_leaving("Leave without saving your changes?")
  }

  <div
    class="stack"
    on.keydown={
      if @tab is not :plan { return }
      shortcut = @listener.press(event, commands) else return
      match shortcut {
        :undo => @draft.undo_step()
        :redo => @draft.redo_step()
        :save => @draft.save()
      }
    }
  >
    <title>{deck.details.name}</title>
    <Heading deck={deck} has_changes={@has_changes}/>
    <tabs.Tabs
      id="deck"
      aria-label="This deck"
      items={Tab.all}
      selected={@tab}
      on.select={@tab = value}
    >
      view label(item) { {item.label} }
    </tabs.Tabs>
    <tabs.Panel id="deck">
      match @tab {
        :plan => <PlanTab deck={deck} draft={@draft}/>
        :cuts => <CutsTab deck={deck} plan={@draft.plan}/>
        :prices => <PricesTab deck={deck} draft={@new_prices}/>
        :history => {}
        :people => <PeopleTab deck={deck}/>
      }
      <HistoryTab id={deck.id} is_shown={@tab is :history}/>
    </tabs.Panel>
  </div>
}

view Heading(deck: decks.ShownDeck, has_changes: Bool) {
  var is_editing = false

  <header class="row">
    <a
      class="button ghost icon screen-only wide-only"
      href="/"
      aria-label="Your decks"
      data-tip="Your decks"
    >
      <Icon name={icons.arrow_left}/>
    </a>
    <hgroup>
      <h1>{deck.details.name}</h1>
      <p>
        "{deck.details.width} × {deck.details.depth} · Revision {deck.standing.revision} · You're the {deck.my_part?.name else "builder"}"
      </p>
    </hgroup>
    <div class="row end">
      if has_changes {
        <span class="badge primary">"Unsaved draft"</span>
      } else {
        <StatusBadge plan={deck.plan} is_approved={deck.standing.approved_at is not none}/>
      }
      if deck.allowed.has(:manage) {
        <button class="screen-only" on.click={@is_editing = true}>"Edit deck"</button>
      }
    </div>
  </header>
  if @is_editing {
    <DeckSettings deck={deck} on.close={@is_editing = false}/>
  }
}
