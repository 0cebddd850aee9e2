header { display: flex; align-items: center; gap: .5rem 1rem }
hgroup { min-width: 0 }
h2 { font-size: 1.8rem }

.dial { flex: none; width: 4.5rem; height: 4.5rem; padding: 6px; border-radius: 50%; background: conic-gradient(var(--verdict-color, var(--primary)) var(--share), var(--border) 0) }
.score { display: grid; place-items: center; height: 100%; border-radius: 50%; background: var(--desk); font: 700 1.25rem var(--font-heading) }

.passage { overflow: hidden; border: 1px solid var(--border); border-radius: 12px; background: var(--card) }
.passage header { flex-wrap: wrap; padding: .5rem .5rem .5rem 1rem; border-bottom: 1px solid var(--border) }
h3 { margin: 0; font: 600 .875rem var(--font-sans) }
.rare-total { font-weight: 600; color: var(--foreground) }
.rare-count { font-size: .875rem }
.hint { max-width: 100%; height: auto; white-space: normal }
