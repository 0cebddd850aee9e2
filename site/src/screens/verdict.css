section { display: grid; gap: .6rem; padding: .75rem; border: 1px solid var(--border); border-radius: 12px; background: var(--card) }
.row { --gap: .5rem }
.choice::before { content: ""; width: .7rem; height: .7rem; border: 2px solid var(--verdict-color); border-radius: 50% }
.choice[aria-pressed=true] { color: var(--foreground); background: color-mix(in srgb, var(--verdict-color) 14%, var(--card)); box-shadow: inset 0 0 0 2px var(--verdict-color) }
.choice[aria-pressed=true]::before { background: var(--verdict-color) }
.folded { margin-block: 0 }
textarea { width: 100%; max-width: none; min-height: 2.25rem }
