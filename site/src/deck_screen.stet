// One deck.
import ../../src/decks
import ./layout { Shell }
import ./plan_tab { PlanTab }
import ./status_badge { StatusBadge }

view DeckScreen(id: Text) at "/decks/{id}" in Shell {
  live deck = await Server.decks.get(id)
  live details = @deck.details

  <title>{@details.name}</title>
  <header>
    <hgroup>
      <h1>{@details.name}</h1>
      <p>
        "{@details.width} × {@details.depth} · Revision {@deck.standing.revision} · You're the {@deck.my_part?.name else "builder"}"
      </p>
    </hgroup>
    <StatusBadge plan={@deck.plan} is_approved={@deck.standing.approved_at is not none}/>
  </header>
  <PlanTab deck={@deck}/>
}
