h2 { outline: none }
.proposal { font-size: 0.9rem; overflow-wrap: anywhere }
.outcome { margin: 0 }
.outcome b { font: 700 1.35rem var(--font-heading); white-space: nowrap }
.crowded { margin: 0.8rem 0 0 }

h3 {
  margin: 0.9rem 0 0;
  padding-bottom: 0.2rem;
  border-bottom: 1px solid var(--ink);
  font: 700 0.75rem var(--font-label);
  letter-spacing: 0.1em;
  text-transform: uppercase;
}

ul { margin: 0; padding: 0; list-style: none }
li { margin: 0; padding-block: 0.35rem; border-bottom: 1px solid var(--rule) }
.unsolved b { color: var(--alarm) }
