.pairs { display: grid; grid-template-columns: 21rem minmax(0, 1fr); gap: 1.5rem; align-items: start }

aside {
  position: sticky;
  top: 1rem;
  display: flex;
  flex-direction: column;
  max-height: calc(100dvh - 7.5rem);
  overflow: hidden;
  border: 1px solid var(--border);
  border-radius: 12px;
  background: var(--card);
}

.progress { padding: .5rem 1rem; border-bottom: 1px solid var(--border); font-size: .8125rem; line-height: 1.35 }
.reviewed { margin: 0 }
.queue { overflow-y: auto; scroll-padding-block: 2.25rem }

h2 { margin: 0; font: 600 .8125rem var(--font-sans); background: var(--desk) }
.read-first { padding: .35rem 1rem }
.size { margin-inline-start: .25rem; font-weight: 400; color: var(--muted-foreground) }

/* It stays in sight however long the lists are. */
.the-rest { position: sticky; top: 0; bottom: 0; border-top: 1px solid var(--border) }
.the-rest button { display: flex; align-items: center; gap: .25rem; width: 100%; min-height: 2.25rem; padding: 0 1rem; border-radius: 0; font: inherit; opacity: 1; outline-offset: -2px }
.the-rest .size { margin-inline-end: auto }
.the-rest :disabled :global(svg) { display: none }
.the-rest:has(.has-open) { background: var(--taught); box-shadow: inset 3px 0 var(--primary) }
.has-open { font-weight: 400 }

ol { margin: 0; padding: 0; list-style: none }
li { margin: 0 }
li button { display: grid; grid-template-columns: minmax(0, 1fr) auto; gap: .3rem .5rem; width: 100%; padding: .6rem 1rem .7rem; border-radius: 0; text-align: start; outline-offset: -2px }
li button:hover { background: var(--muted) }
li button[aria-current] { background: var(--taught); box-shadow: inset 3px 0 var(--primary) }
small { color: var(--verdict-color); font-weight: 600 }
.noted { display: flex; align-items: center; gap: .3rem; font-size: .85em }
.names { overflow-wrap: anywhere }
.figures { display: flex; justify-content: end; align-items: baseline; font-variant-numeric: tabular-nums; white-space: nowrap }
.rare-count { font-size: .85em; color: var(--muted-foreground) }
.percent { min-width: 3em; text-align: end; font-weight: 600 }
.bar { grid-column: 1 / -1; height: 4px; border-radius: 2px; background: var(--border) }
.bar span { display: block; height: 100%; border-radius: inherit; background: var(--verdict-color, var(--primary)) }

@media (max-width: 900px) {
  .pairs { grid-template-columns: minmax(0, 1fr) }
  aside { position: static; max-height: 19rem }
}
