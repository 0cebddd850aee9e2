.target { padding: .6rem 1.25rem; border: 2px dashed var(--border); border-radius: 12px }
.target p { flex: 1 1 12rem; margin: 0 }
.dropping .target { border-color: var(--primary); background: var(--taught) }
