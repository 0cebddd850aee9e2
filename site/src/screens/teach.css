.preview { max-height: 45dvh; overflow-y: auto; border: 1px solid var(--border); border-radius: 8px }
.chosen-lines { font-weight: 500 }
