.summary { display: flex; flex-wrap: wrap; align-items: center; gap: 0.5rem 1rem; padding: 0.7rem 0.75rem }

.tally {
  display: flex;
  align-items: center;
  gap: 0.7rem;
  margin: 0;
  font-size: 0.85rem;
  line-height: 1.25;
}

.tally strong { flex: none; color: var(--alarm); font: 700 1.9rem / 1 var(--font-heading) }
.is-clear strong { color: var(--safe) }

.stamp {
  padding: 0.2rem 0.4rem;
  border: 3px double;
  color: var(--safe);
  font: 700 0.75rem var(--font-label);
  letter-spacing: 0.1em;
  text-align: center;
  text-transform: uppercase;
  rotate: -7deg;
}

ul { margin: 0; padding: 0; list-style: none }
li { margin: 0; padding: 0.7rem 0.75rem; border-top: 1px solid var(--ink) }
li p { margin: 0.3rem 0 0; font-size: 0.82rem; line-height: 1.4 }

h3 {
  display: grid;
  grid-template-columns: 1.1rem 1fr;
  gap: 0.5rem;
  margin: 0;
  color: var(--alarm);
  font: 700 1rem / 1.2 var(--font-heading);
  overflow-wrap: anywhere;
}

h3 i { height: 1.1rem }
.remedies { margin-top: 0.55rem; overflow-wrap: anywhere }
