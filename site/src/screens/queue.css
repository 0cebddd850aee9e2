.pairs { display: grid; grid-template-columns: 18.5rem minmax(0, 1fr); gap: 1.5rem; align-items: start }

aside {
  position: sticky;
  top: 1rem;
  display: flex;
  flex-direction: column;
  max-height: calc(100dvh - 6.5rem);
  overflow: hidden;
  border: 1px solid var(--border);
  border-radius: 12px;
  background: var(--card);
}

.reviewed { margin: 0; padding: .6rem 1rem; border-bottom: 1px solid var(--border); color: var(--muted-foreground) }
.queue { margin: 0; padding: 0; overflow-y: auto; list-style: none }
li { margin: 0 }
li button { display: grid; grid-template-columns: minmax(0, 1fr) auto; gap: .3rem .5rem; width: 100%; padding: .6rem 1rem .7rem; border-radius: 0; text-align: start; outline-offset: -2px }
li button:hover { background: var(--muted) }
li button[aria-current] { background: var(--taught); box-shadow: inset 3px 0 var(--primary) }
small { color: var(--verdict-color); font-weight: 600 }
.noted { display: flex; align-items: center; gap: .3rem; font-size: .85em }
.names { overflow-wrap: anywhere }
.percent { text-align: end; font-weight: 600; font-variant-numeric: tabular-nums }
.bar { grid-column: 1 / -1; height: 4px; border-radius: 2px; background: var(--border) }
.bar span { display: block; height: 100%; border-radius: inherit; background: var(--verdict-color, var(--primary)) }

@media (max-width: 900px) {
  .pairs { grid-template-columns: minmax(0, 1fr) }
  aside { position: static; max-height: 14rem }
}
