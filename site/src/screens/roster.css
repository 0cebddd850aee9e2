.row-buttons { display: inline-flex; gap: .25rem; margin-block: -.375rem; vertical-align: middle }
.row-buttons button { margin: 0 }

/* The columns have little to spare, so in a wider font a heading wraps rather than lose its end. */
section :global(th button), section :global(th button *) { white-space: normal }

/* A name that came from a file may be one long word. */
section :global(td:first-child) { overflow-wrap: anywhere }
