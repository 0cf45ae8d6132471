.sheet { padding: 0 0.75rem 0.4rem }
.sheet :global(tr) { --row-background: var(--plate) }
.sheet :global(:is(tr, td)) { height: auto }
.sheet :global(td) { padding-block: 0.3rem; border-color: var(--rule); font-size: 0.85rem }
.sheet :global(:is(th, td)) { min-width: 0; padding-inline: 0.4rem }
.trouble { color: var(--alarm) }
