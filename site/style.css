@import "stet/look";

/* Red, amber and green say how a room is doing, so everything else is the blue of a patch cable. */
@palette { color: #2456c9; gray: cool }

.own-name { max-width: 9rem; overflow: hidden; text-overflow: ellipsis; white-space: nowrap; color: var(--foreground); text-decoration: none }

.doorway { display: grid; gap: 1.5rem; width: min(26rem, 100% - 2rem); margin: 10vh auto 2rem }
.doorway h1 { font-size: 1.25rem }
.pitch { display: grid; justify-items: center; gap: 0.5rem; text-align: center }
.pitch svg { box-sizing: content-box; width: 2rem; height: 2rem; padding: 0.75rem; border-radius: 1rem; background: var(--primary); color: var(--primary-foreground) }
.pitch strong { font-size: 1.6rem; letter-spacing: -0.02em }

.workbench { display: grid; grid-template-columns: minmax(0, 1fr) minmax(0, 1fr); gap: 1.5rem; align-items: start }
.place-tree { max-height: 72vh; padding: 0.5rem }
@media (width < 48rem) {
  .workbench { grid-template-columns: minmax(0, 1fr) }
  .place-tree { max-height: 35vh }
}

.signed-out { visibility: hidden }
.sign-in-again { width: 26rem; border: 0; background: none; box-shadow: none }
.sign-in-again[open] { display: grid; gap: 1rem }
.sign-in-again > .row { order: -1 }
.sign-in-again::backdrop { background: var(--background) }
fieldset[name=code] { display: contents }
