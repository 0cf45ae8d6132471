.stages { display: grid; grid-template-columns: repeat(3, 1fr); align-items: end; gap: 0.6rem }
.stages input { width: 100%; min-width: 0 }
small { color: var(--faint) }
.new-species { color: var(--alarm) }
