.frame { overflow: clip; border: 1px solid var(--border); border-radius: 8px }
.note { display: grid; gap: .35rem }
.on-paper { display: none; margin: 0; font-style: italic; white-space: pre-wrap }
h3 { font-size: .75rem; letter-spacing: .06em; text-transform: uppercase; color: var(--discuss) }
.columns .stack { --gap: .6rem; align-content: start }

@media print {
  .sheets { display: block }
  .panel { padding: 0; border: 0 }
  .evidence { break-before: page }
  .on-screen { display: none }
  .on-paper { display: block }
}
