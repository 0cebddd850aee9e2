svg { flex: none; width: 100%; max-height: 12.75rem; padding-block: .5rem; border-bottom: 1px solid var(--border) }
path { fill: none; stroke: var(--verdict-color, var(--primary)); opacity: .25; cursor: pointer; transition: opacity .15s, stroke-width .4s }
path.verdict-discuss, path.verdict-teamwork { opacity: .65 }
path:hover, path.open { opacity: 1 }
circle { fill: var(--card); stroke: var(--muted-foreground); stroke-width: 1.5 }
text { fill: var(--muted-foreground); font-size: 11.5px }
.open circle { fill: var(--foreground); stroke: var(--foreground) }
.open text { fill: var(--foreground); font-weight: 600 }

@media (max-width: 900px), (max-height: 560px) {
  svg { display: none }
}
