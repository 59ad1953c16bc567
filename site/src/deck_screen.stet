// One deck.
import widgets/tabs
import ../../src/decks
import ./layout { Shell }
import ./people_tab { PeopleTab }
import ./plan_tab { PlanTab }
import ./status_badge { StatusBadge }

table Tab | label: Str {
  plan    | "Plan"
  people  | "People"
}

view DeckScreen(id: Text, edit tab: Tab = :plan) at "/decks/{id}" in Shell {
  live deck = await Server.decks.get(id)
  live details = @deck.details

  <title>{@details.name}</title>
  <header>
    <hgroup>
      <h1>{@details.name}</h1>
      <p>
        "{@details.width} × {@details.depth} · Revision {@deck.standing.revision} · You're the {@deck.my_part?.name else "builder"}"
      </p>
    </hgroup>
    <StatusBadge plan={@deck.plan} is_approved={@deck.standing.approved_at is not none}/>
  </header>
  <tabs.Tabs
    id="deck"
    aria-label="This deck"
    items={Tab.all}
    selected={@tab}
    on.select={@tab = value}
  >
    view label(item) { {item.label} }
  </tabs.Tabs>
  <tabs.Panel id="deck">
    match @tab {
      :plan => <PlanTab deck={@deck}/>
      :people => <PeopleTab deck={@deck}/>
    }
  </tabs.Panel>
}
