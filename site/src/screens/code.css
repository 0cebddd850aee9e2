.sides { display: grid; grid-template-columns: repeat(2, minmax(0, 1fr)) }
.sides > * + * { border-left: 1px solid var(--border) }

.heads { border-bottom: 1px solid var(--border); font-size: .8125rem; break-after: avoid }
.heads p { margin: 0; padding: .45rem 1rem; color: var(--muted-foreground); overflow-wrap: anywhere }
.heads b { color: var(--foreground) }

.code { font: .78rem/1.75 var(--font-code); tab-size: 4 }
.code, .legend { print-color-adjust: exact }
.line { display: flex; padding-right: .5rem }
.absent { background: repeating-linear-gradient(135deg, transparent 0 5px, var(--muted) 5px 7px) }
.gutter { flex: none; width: 5.5ch; padding-right: 1.5ch; text-align: right; color: var(--muted-foreground); user-select: none }
.fold { margin: 0; text-align: center; color: var(--muted-foreground); background: var(--muted) }
.fold-again { display: none }

/* A line that wraps goes on a little to the right of where it began. */
.source {
  --hang: min(var(--indent) + 4ch, 24ch);
  min-width: 0;
  padding-left: var(--hang);
  text-indent: calc(-1 * var(--hang));
  white-space: pre-wrap;
  overflow-wrap: anywhere;
}

.shared, .renamed, .starter, .taught { padding-block: .15em }
.shared { background: color-mix(in srgb, var(--marker) 65%, transparent) }
.renamed { background: color-mix(in srgb, var(--marker-strong) 55%, transparent); text-decoration: underline dotted; text-underline-offset: .25em }
.rare { font-weight: 700 }
.shared.rare { background: var(--marker) }
.renamed.rare { background: var(--marker-strong) }
.starter { color: var(--muted-foreground); background: color-mix(in srgb, var(--foreground) 7%, transparent) }
.taught { color: var(--primary-text); background: var(--taught) }
.ignored { color: var(--muted-foreground); font-style: italic }

.renames, .legend { display: flex; flex-wrap: wrap; align-items: center; gap: .375rem; font-size: .75rem }
.renames { padding: .6rem 1rem; border-top: 1px solid var(--border) }
.renames span { margin-right: .25rem; color: var(--muted-foreground) }
.renames code { font-size: inherit }
.legend { margin: 0 }
.legend span { padding-inline: .5em; border-radius: 4px }

/* Two columns of code can't be read at a phone's width. So there all of the first student's lines
   come first, then a rule, and then the second student's name and lines. */
@media screen and (max-width: 640px) {
  .spread, .code { display: flex; flex-direction: column }
  .sides, .spread .code { display: contents }
  .code::before { content: ""; order: 1; margin-top: .5rem; border-top: 2px solid var(--border) }
  .sides > * + * { order: 2; border-left: 0 }
  .fold-again { display: block; order: 2 }
  .absent { display: none }
  .code { font-size: .68rem }
  .gutter { width: 4ch; padding-right: 1ch }
}
