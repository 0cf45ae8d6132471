.sheet { --background: var(--plate); --border: var(--rule); padding: 0 0.75rem 0.4rem }
.sheet :global(:is(tr, td)) { height: auto }
.sheet :global(td) { padding-block: 0.3rem; font-size: 0.85rem }
.trouble { color: var(--alarm) }
