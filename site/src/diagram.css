.diagram { margin: 0; padding: 1rem; overflow-x: auto; --cable: var(--input); --reach: 1.25rem; --plug: 1.5rem }
ul { display: grid; gap: 0.5rem; margin: 0; padding: 0; list-style: none }
li { position: relative; min-width: 11rem; container-type: inline-size }
a { text-decoration: none; overflow-wrap: anywhere }
a:hover { outline: 2px solid var(--ring); outline-offset: 1px }
a :global(svg) { flex: none }

/* A device stands above its cables, or beside them where its branch has the room. */
.branch { display: grid; align-items: start; --first-drop: calc(var(--plug) + 0.5rem); --first-bend: 0.5rem; --first-reach: var(--reach); --indent: 0.5rem 0 0 2.1rem }
.branch.blamed { --cable: var(--destructive) }
.cables { padding: var(--indent) }
.cables:empty { display: none }
.cables > li::before, .cables > li::after { content: ""; position: absolute; left: calc(-1 * var(--reach)); top: -0.5rem; border: 0 solid var(--cable) }
.cables > li::before { width: var(--reach); height: calc(var(--plug) + 0.5rem); border-width: 0 0 2px 2px; border-bottom-left-radius: 0.5rem }
.cables > li:not(:last-child)::after { bottom: 0; border-left-width: 2px }
.cables > li:first-child::before, .cables > li:first-child::after { top: calc(var(--plug) - var(--first-drop)) }
.cables > li:first-child::before { left: calc(-1 * var(--first-reach)); width: var(--first-reach); height: var(--first-drop); border-bottom-left-radius: var(--first-bend) }

.device { display: flex; align-items: center; gap: 0.5rem; z-index: 1; min-height: 3rem; padding: 0.3rem 0.6rem; border: 1.5px solid var(--input); border-radius: var(--radius); background: var(--card); color: var(--foreground); line-height: 1.2 }
.device span { display: grid; flex: 1 }
.device b { font-size: 0.85rem; font-weight: 600 }
.device small { font-size: 0.72rem; color: var(--muted-foreground) }
.device :global(svg) { color: var(--tone) }
.device[data-status=at_risk], .device[data-status=working] { border-color: var(--tone) }
.device[data-status=down] { --tone: currentColor; border-color: var(--destructive-fill); background: var(--destructive-fill); color: var(--destructive-foreground); box-shadow: 0 0 0 4px var(--destructive-soft) }
.device[data-status=down] small { color: inherit }

.rooms { display: flex; flex-wrap: wrap; align-items: start; gap: 0.3rem; padding-block: 0.55rem }
.room, .key { display: inline-flex; align-items: center; gap: 0.3rem; border-radius: 1rem; font-size: 0.8rem; font-weight: 500 }
.room { min-height: 1.85rem; padding: 0 0.65rem 0 0.5rem }
.room[data-status=down] { box-shadow: inset 0 0 0 1.5px var(--tone); font-weight: 600 }
.key { padding: 0.1rem 0.5rem; font-size: 0.72rem }
figcaption { display: flex; flex-wrap: wrap; gap: 0.4rem; margin-top: 1rem; padding-top: 0.9rem; border-top: 1px solid var(--border) }

@container (width > 23rem) {
  .branch { grid-template-columns: 11.5rem minmax(0, 1fr); --first-drop: 2px; --first-bend: 0; --first-reach: 2rem; --indent: 0 0 0 2rem }
}
