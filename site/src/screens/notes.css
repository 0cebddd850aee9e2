.frame { overflow: clip; border: 1px solid var(--border); border-radius: 8px }
.sizes { margin: 0; padding: .45rem 1rem; border-bottom: 1px solid var(--border); font-size: .8125rem; break-after: avoid }
.rare-total, .sizes { font-weight: 600; color: var(--foreground) }
.to-discuss small { white-space: normal; overflow-wrap: anywhere }
.note { display: grid; gap: .35rem }
.on-paper { display: none; margin: 0; font-style: italic; white-space: pre-wrap }
h3 { font-size: .75rem; letter-spacing: .06em; text-transform: uppercase; color: var(--discuss) }
.columns .stack { --gap: .6rem; align-content: start }

@media print {
  .sheets { display: block }
  .panel { padding: 0; border: 0 }
  .evidence { break-before: page }
  .on-screen { display: none }
  .on-paper { display: block }
}
