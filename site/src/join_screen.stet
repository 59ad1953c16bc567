// Where an invitation's link leads.
import router
import ../../src/crew
import ./layout { Shell }

view JoinScreen(code: Text) at "/join/{code}" in Shell {
  live offer = await Server.crew.offer(code)

  <title>"An invitation"</title>
  <div class="card stack sign-in">
    <h1>{@offer.deck_name}</h1>
    <p>
      "{@offer.builder_name} has invited you to be this deck's {@offer.part.name}, who {@offer.part.job.lower_ascii()}."
    </p>
    <button
      class="primary"
      on.click={
        id = await Server.crew.accept(code)
        router.replace("/decks/{id}")
      }
    >
      "Join as the {@offer.part.name}"
    </button>
    <a href="/">"Not now"</a>
  </div>
}
