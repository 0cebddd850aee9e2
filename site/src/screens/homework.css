.homework { display: grid; grid-template-columns: minmax(0, 5fr) minmax(49rem, 7fr); gap: 1.5rem; align-items: start }
.details { display: grid; grid-template-columns: minmax(0, 1fr) 8.5rem; gap: .75rem }
.advice { margin: 0 }
form { max-width: none; --code-min-height: 11rem; --code-max-height: 16rem }

/* Below this, the table of submissions needs the whole width. */
@media (max-width: 1250px) {
  .homework { grid-template-columns: minmax(0, 1fr) }
}
