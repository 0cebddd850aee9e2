.row-buttons { display: inline-flex; gap: .25rem; margin-block: -.375rem; vertical-align: middle }
.row-buttons button { margin: 0 }
