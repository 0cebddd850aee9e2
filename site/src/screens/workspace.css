header { display: flex; flex-wrap: wrap; align-items: center; gap: 0 .5rem; padding: 0 clamp(.5rem, 2vw, 1.5rem); border-bottom: 1px solid var(--border); background: var(--card) }
h1 { flex: 1 1 14rem; margin: 0; padding-block: .8rem; overflow: hidden; font-size: 1.25rem; text-overflow: ellipsis; white-space: nowrap }
header :global([role=tablist]) { align-self: stretch; max-width: 100%; margin: 0; border: 0; box-shadow: none }
header :global([role=tab]) { height: auto; min-height: 2.75rem }
main { max-width: 96rem; margin: auto; padding: 1.25rem clamp(.75rem, 2vw, 1.5rem) 3rem }
main :global([role=tabpanel]) { margin: 0; padding: 0; outline-color: var(--border) }

@media print {
  header { display: none }
  main { padding: 0 }
}
