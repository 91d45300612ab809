.timeline { display: grid; margin: 0; padding: 0; list-style: none }
li { position: relative; display: flex; gap: 0.75rem; padding-bottom: 0.6rem }
li:not(:last-child)::before { content: ""; position: absolute; inset: 2rem auto 0 calc(1rem - 1px); border-left: 2px solid var(--border) }
p { margin: 0; overflow-wrap: anywhere }

.marker { display: grid; flex: none; place-items: center; width: 2rem; height: 2rem; border-radius: 50%; background: var(--secondary); color: var(--muted-foreground) }
:is([data-kind=down], [data-kind=still_down]) .marker { background: var(--destructive-soft); color: var(--destructive) }
[data-kind=working] .marker { background: var(--success-soft); color: var(--success) }
:is([data-kind=update], [data-kind=repair]) .marker { background: var(--primary); color: var(--primary-foreground) }

.body { display: grid; flex: 1; gap: 0.15rem; min-width: 0; padding-block: 0.3rem }
:is([data-kind=update], [data-kind=repair]) .body { padding: 0.6rem 0.8rem; border-radius: var(--radius); background: var(--selected) }
.heading { display: flex; flex-wrap: wrap; align-items: baseline; gap: 0 0.5rem }
.heading :global(time) { margin-inline-start: auto; color: var(--muted-foreground); font-size: 0.8rem }
.deed { color: var(--muted-foreground) }
.deed :is(b, a) { color: var(--foreground); font-weight: 600; text-decoration: none }
.deed a:hover { text-decoration: underline }
.note { white-space: pre-line }

@media (width < 36rem) {
  .heading :global(time) { flex-basis: 100% }
}

.news { display: flex; gap: 0.6rem; padding: 0.6rem 0.75rem; border-radius: var(--radius); background: var(--selected) }
.news > :global(svg) { flex: none; margin-top: 0.2em; color: var(--primary-text) }
