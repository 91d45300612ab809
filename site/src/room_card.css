.room-card { display: grid; gap: 0.7rem; padding: 1rem; border-top: 4px solid var(--tone) }
.room-card[data-status=quiet] { border-top-color: var(--input) }
header { display: flex; flex-wrap: wrap; align-items: center; gap: 0.25rem 0.6rem; margin: 0 }
h3 { margin: 0; font-size: 1.15rem; overflow-wrap: anywhere }
h3 a { color: inherit; text-decoration: none }
.pin { margin-inline-start: auto }
.pin[aria-pressed=true] :global(svg) { fill: currentColor }
.advice { margin: 0 }
.limit { margin: 0; font-size: 0.82rem }
input { width: 100% }

/* These are pressed in a hurry, often on a phone. */
.answers { display: grid; grid-template-columns: 1fr 1fr; gap: 0.6rem }
.answers button { min-height: 3rem; border: 1.5px solid var(--tone); font-size: 1rem; font-weight: 600 }
.answers button:hover { filter: brightness(0.96) }
.withdraw { justify-self: center; color: var(--muted-foreground); font-size: 0.82rem }
