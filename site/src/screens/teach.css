.preview { max-height: max(10rem, 100dvh - 30rem); overflow-y: auto; border: 1px solid var(--border); border-radius: 8px }
.chosen-lines { font-weight: 500 }
