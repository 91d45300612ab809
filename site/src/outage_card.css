.outage { position: relative; display: grid; gap: 0.5rem; padding: 1rem; border-inline-start: 4px solid var(--destructive-fill); overflow-wrap: anywhere }
.outage:hover { box-shadow: 0 2px 10px rgb(0 0 0 / 0.1) }
h3 { display: flex; flex-wrap: wrap; align-items: center; gap: 0.15rem 0.5rem; margin: 0; font-size: 1.05rem }
h3 :global(svg) { color: var(--destructive) }
h3 a { color: inherit; text-decoration: none }
h3 a::after { content: ""; position: absolute; inset: 0 }
h3 small { margin-inline-start: auto; font-size: 0.8rem; font-weight: 400 }
p { margin: 0 }
.tally { display: flex; flex-wrap: wrap; justify-content: space-between; align-items: baseline; gap: 0 0.75rem }
.tally strong { color: var(--destructive); font-weight: 600 }
.tally span { font-size: 0.8rem }
.reasons { display: grid; gap: 0.3rem; margin: 0; padding: 0; list-style: none; color: var(--muted-foreground); font-size: 0.82rem }
.reasons:empty { display: none }
.reasons li { display: flex; gap: 0.5rem }
.reasons :global(svg) { flex: none; margin-top: 0.15em }

/* Nothing is known to be broken here, so it has none of an outage's red. */
.recovery { border-inline-start-color: var(--calm) }
.recovery h3 :global(svg), .recovery .tally strong { color: var(--calm) }

/* The heading's link covers the card, so this has to be above it. */
footer { position: relative; gap: 0.75rem; margin: 0.25rem 0 0 }
