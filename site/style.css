@import "stet/look";

@palette { color: #0f6f73; gray: warm }

:root {
  --font-heading: "Iowan Old Style", Charter, Georgia, "Liberation Serif", serif;
  --font-code: ui-monospace, Menlo, Consolas, "DejaVu Sans Mono", monospace;
  --desk: light-dark(#f8f5ee, #151413);
  --marker: light-dark(#fff0b3, #4a3f14);
  --marker-strong: light-dark(#ffcf70, #7d5512);
  --taught: light-dark(#d9f0ee, #143a3a);
  --discuss: light-dark(#b5402a, #ff9580);
  --teamwork: light-dark(#5a4fc4, #aaa2ff);
}

html, body { background: var(--desk) }
code { font-family: var(--font-code) }
h2 { font-family: var(--font-heading) }
h1, h2, h3 { overflow-wrap: anywhere }

dialog.roomy { width: min(72rem, 100vw - 1.5rem); max-width: none }
dialog.for-code { width: min(48rem, 100vw - 1.5rem); max-width: none; --code-min-height: 16rem; --code-max-height: 55dvh }
dialog form { max-width: none }

.sheets { max-width: 74rem; margin: auto }
.panel { --background: var(--card); padding: 1.25rem; border: 1px solid var(--border); border-radius: 12px; background: var(--card) }
.panel h2, dialog h2 { font-size: 1.35rem }

.verdict-coincidence { --verdict-color: var(--muted-foreground) }
.verdict-teamwork { --verdict-color: var(--teamwork) }
.verdict-discuss { --verdict-color: var(--discuss) }

@media print {
  html, body { background: none }
}
