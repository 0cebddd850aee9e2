main { display: grid; gap: clamp(2rem, 8vh, 4.5rem); max-width: 76rem; margin: auto; padding: 1.5rem clamp(1rem, 4vw, 2.5rem) 4rem }
.name { display: flex; align-items: center; gap: .6rem; margin: 0; font-weight: 600 }
.name img { width: 2rem }

.hero { display: grid; grid-template-columns: minmax(0, 5fr) minmax(0, 6fr); gap: 3rem; align-items: center }
.hero .stack { --gap: 1.4rem }
.hero .row { --gap: .5rem }
.hero button { min-height: 2.75rem; padding-inline: 1.25rem; font-size: 1rem }
h1 { font-size: clamp(2.2rem, 5vw, 3.4rem); line-height: 1.08 }
mark { padding: 0; color: inherit; background: linear-gradient(transparent 58%, var(--marker-strong) 58% 90%, transparent 90%) }
.lead { font-size: 1.1rem; color: var(--muted-foreground) }

figure { margin: 0; overflow: hidden; border: 1px solid var(--border); border-radius: 12px; background: var(--card); box-shadow: 0 24px 48px -24px #0005 }
figcaption { display: flex; justify-content: space-between; align-items: baseline; gap: 1rem; margin: 0; padding: .75rem 1rem; border-bottom: 1px solid var(--border) }
figcaption b { font: 700 1.3rem var(--font-heading); color: var(--foreground); white-space: nowrap }

.steps { display: grid; grid-template-columns: repeat(auto-fit, minmax(15rem, 1fr)); gap: 2.5rem; margin: 0; padding: 0; list-style: none }
.steps li { margin: 0; padding-top: 1rem; border-top: 2px solid var(--primary); counter-increment: step }
.steps h2::before { content: counter(step) ". "; color: var(--primary-text) }
.steps p { margin: .4rem 0 0; color: var(--muted-foreground) }
h2 { font-size: 1.3rem }

@media (max-width: 900px) {
  .hero { grid-template-columns: minmax(0, 1fr) }
}
