@import "stet/look";

/* Stained cedar. The build works out the page's other colors from it. */
@palette { color: #9a4a1f; gray: warm }

.sign-in { width: 100%; max-width: 24rem; margin-inline: auto }
.signed-out { visibility: hidden }
.sign-in-again { width: 26rem; border: 0; background: none; box-shadow: none }
.sign-in-again[open] { display: grid; gap: 1rem }
.sign-in-again > .row { order: -1 }
.sign-in-again::backdrop { background: var(--background) }
fieldset[name=code] { display: contents }

.account-link { display: flex; align-items: center; gap: 0.5rem; color: inherit; text-decoration: none }
.field-pair { display: grid; grid-template-columns: 1fr 1fr; gap: 0.75rem }
.deck-cards { display: grid; grid-template-columns: repeat(auto-fill, minmax(17rem, 1fr)); gap: 1rem; padding: 0; list-style: none }
