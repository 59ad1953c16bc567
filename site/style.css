@import "stet/look";

/* Stained cedar. The build works out the page's other colors from it. */
@palette { color: #9a4a1f; gray: warm }

.sign-in { width: 100%; max-width: 24rem; margin-inline: auto }
.signed-out { visibility: hidden }
.sign-in-again { width: 26rem; border: 0; background: none; box-shadow: none }
.sign-in-again[open] { display: grid; gap: 1rem }
.sign-in-again > .row { order: -1 }
.sign-in-again::backdrop { background: var(--background) }
fieldset[name=code] { display: contents }

.account-link { display: flex; align-items: center; gap: 0.5rem; color: inherit; text-decoration: none }
.apart { margin-inline-end: auto }
.field-pair { display: grid; grid-template-columns: 1fr 1fr; gap: 0.75rem }
.deck-cards { display: grid; grid-template-columns: repeat(auto-fill, minmax(17rem, 1fr)); gap: 1rem; padding: 0; list-style: none }
.deck-cards .card { position: relative; display: grid; gap: 0.5rem; margin: 0 }
.deck-cards .card:hover { border-color: var(--primary) }
.deck-cards h2 { font-size: 1.1rem; margin-top: 0.5rem; overflow-wrap: anywhere }
.deck-cards a { color: inherit; text-decoration: none }
.deck-cards a::after { content: ""; position: absolute; inset: 0 }

:root {
  --joist: light-dark(#1f5f8b, #6db3e2);
  --joist-text: light-dark(#1f5f8b, #8cc5ea);
  --problem: #d11a2a;
  --caution: #ffc233;
}

.wood-cedar { --wood: #d39a5e }
.wood-pine { --wood: #cfbd85 }
.wood-redwood { --wood: #bd7355 }
.wood-ipe { --wood: #8f6240 }
.wood-composite { --wood: #a3a19c }

h1 { overflow-wrap: anywhere }
.workbench { display: grid; grid-template-columns: minmax(0, 1fr) 20rem; gap: 1rem; align-items: start }
.workbench h2 { font-size: 1rem }
.workbench aside, .tools { --gap: 0.75rem }
.hint { max-width: none; font-size: 0.9em; text-align: center }

/* The drawing stays in view while the tools beside it scroll. */
@media screen and (min-width: 60.01rem) and (min-height: 50rem) {
  .workbench > .card { position: sticky; top: 4rem }
}

@media (max-width: 60rem), print {
  .workbench { grid-template-columns: minmax(0, 1fr) }
}

.approval { --gap: 0.5rem }
.approval h2 { display: flex; align-items: center; gap: 0.4rem }
.approval p { color: var(--muted-foreground) }
.approval strong { color: var(--foreground) }

:is(.purchase-table, .row-table, .price-list) :is(th, td) { min-width: 0; padding-inline: 0.4rem }
:is(.purchase-table, .row-table, .price-list) :is(th, td):first-child { padding-inline-start: 0 }
:is(.purchase-table, .row-table, .price-list) :is(th, td):last-child { padding-inline-end: 0 }

.seats { display: grid; grid-template-columns: repeat(auto-fit, minmax(17rem, 1fr)); gap: 1rem; margin: 0; padding: 0; list-style: none }
.seats .card { align-content: start; margin: 0 }

.draft-bar { --gap: 0.25rem }
.workbench aside .card { --gap: 0.6rem; gap: var(--gap); margin: 0; padding: 0.9rem }
.workbench aside button { justify-self: stretch }
.tools > button, .approval > button { width: 100% }
.chips:empty { display: none }
.chips { display: flex; flex-wrap: wrap; gap: 0.3rem }
.chips [aria-pressed=true] { background: var(--primary); border-color: var(--primary); color: var(--primary-foreground) }
.chosen { --gap: 0.4rem; padding: 0.6rem; border-radius: var(--radius); background: var(--muted) }
.field-and-button { display: grid; grid-template-columns: minmax(0, 1fr) auto; gap: 0.4rem; align-items: start }
.field-and-button > button { margin-top: calc(1lh + 0.3rem) }
.field-and-button .form-error { grid-column: 1 / -1 }
.row-picker { --gap: 0.1rem }
.board-choices { display: grid; grid-template-columns: 1fr 1fr; gap: 0.5rem }
.board-choices > :first-child { grid-column: 1 / -1 }

@media print {
  .screen-only, .shell > header, .approval button, .toolbar, .tools, .hint, [role=tablist] { display: none }
}

.lone-column { max-width: 26rem; margin-inline: auto; padding: 3rem 1rem }
.welcome { display: grid; gap: 0.75rem; text-align: center }
.welcome > * { margin: 0 }
.welcome svg { height: auto; border-radius: var(--radius) }
