@import "stet/look";

/* Red, amber, teal and green say how a room is doing, so everything else is the blue of a patch cable. */
@palette { color: #2456c9; gray: cool }

@media (width >= 56rem) {
  .shell > header { padding-inline: max(1.5rem, 50% - 48.5rem) }
}

.shell .badge.waiting { background: var(--primary); color: var(--primary-foreground); border-radius: 1rem }
.own-name { max-width: 9rem; overflow: hidden; text-overflow: ellipsis; white-space: nowrap; color: var(--foreground); text-decoration: none }

.doorway { display: grid; gap: 1.5rem; width: min(26rem, 100% - 2rem); margin: 10vh auto 2rem }
.doorway h1 { font-size: 1.25rem }
.doorway button { width: 100% }
.pitch { display: grid; justify-items: center; gap: 0.5rem; text-align: center }
.pitch svg { box-sizing: content-box; width: 2rem; height: 2rem; padding: 0.75rem; border-radius: 1rem; background: var(--primary); color: var(--primary-foreground) }
.pitch strong { font-size: 1.6rem; letter-spacing: -0.02em }

:root { --calm: light-dark(#0e6674, #7dd3e0); --calm-soft: light-dark(#e0f3f6, #12343b) }

/* Each status has an ink and a paper, which whatever shows it can use. */
[data-status=down] { --tone: var(--destructive); --tone-soft: var(--destructive-soft) }
[data-status=check_again] { --tone: var(--calm); --tone-soft: var(--calm-soft) }
[data-status=at_risk] { --tone: var(--warning); --tone-soft: var(--warning-soft) }
[data-status=repaired] { --tone: var(--primary-text); --tone-soft: var(--selected) }
[data-status=working] { --tone: var(--success); --tone-soft: var(--success-soft) }
[data-status=quiet] { --tone: var(--muted-foreground); --tone-soft: var(--secondary) }
.toned { background: var(--tone-soft); color: var(--tone) }

.board { display: grid; grid-template-columns: 23rem minmax(0, 1fr); gap: 1.5rem; align-items: start; align-content: start; width: 100%; max-width: 100rem; margin-inline: auto; padding: 1.5rem }
.outages { display: grid; grid-template-columns: repeat(auto-fill, minmax(min(20rem, 100%), 1fr)); gap: 0.75rem; align-items: start }
.board > .stack { --gap: 1.5rem }
.board section.stack { --gap: 0.75rem }
.board :is(h1, h2) { font-size: 1.15rem; line-height: 1.3 }
@media (width < 56rem) {
  .board { grid-template-columns: minmax(0, 1fr); padding: 1rem }
}

.place-heading { grid-column: 1 / -1; display: grid; gap: 0.4rem }
.place-heading nav { display: flex; flex-wrap: wrap; align-items: center; gap: 0.25rem; color: var(--muted-foreground); font-size: 0.85rem }
.place-heading nav a { color: inherit }
.board .place-heading h1 { display: flex; align-items: center; gap: 0.5rem; font-size: 1.6rem; overflow-wrap: anywhere }

/* Complaints that came after a screen was loaded, on a repair's form or on a card. */
.late { display: grid; width: 100%; justify-items: start; gap: 0.5rem; padding: 0.75rem; border-radius: var(--radius); background: var(--warning-soft) }
.late p { margin: 0; color: var(--warning); font-weight: 500 }
.late ul { margin: 0; padding-inline-start: 1.1rem }

td.wrapped { min-width: 14rem; white-space: normal; overflow-wrap: anywhere }

.workbench { display: grid; grid-template-columns: minmax(0, 1fr) minmax(0, 1fr); gap: 1.5rem; align-items: start }
.place-tree { max-height: 72vh; padding: 0.5rem }
@media (width < 48rem) {
  .workbench { grid-template-columns: minmax(0, 1fr) }
  .place-tree { max-height: 35vh }
}

.signed-out { visibility: hidden }
.sign-in-again { width: 26rem; border: 0; background: none; box-shadow: none }
.sign-in-again[open] { display: grid; gap: 1rem }
.sign-in-again > .row { order: -1 }
.sign-in-again::backdrop { background: var(--background) }
fieldset[name=code] { display: contents }
