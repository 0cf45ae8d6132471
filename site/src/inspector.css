.plate.inspector > header { flex-wrap: nowrap; align-items: center; padding-block: 0; padding-right: 0.2rem }
header b { flex: none }
h2 { flex: 1; margin: 0; padding-block: 0.45rem; font: 700 1rem var(--font-heading); overflow-wrap: anywhere }
.details { display: grid; gap: 0.6rem; padding: 0.6rem 0.75rem 0.75rem }
.safe-dates { margin: 0; padding: 0.4rem 0.55rem; font-size: 0.82rem; line-height: 1.4 }
.safe-dates b { white-space: nowrap }
.mark { justify-self: start; font-size: 0.85rem }
.busy { color: var(--faint); font-size: 0.78rem }
button[aria-pressed="true"] { border-color: var(--ink); background: var(--ink); color: var(--plate) }

.sowing {
  position: relative;
  display: flex;
  flex-wrap: wrap;
  align-items: end;
  justify-content: space-between;
  gap: 0.5rem;
}

/* These take no room, so no control moves when one appears. Two only fit without their icons. */
.tags { position: absolute; top: -0.2rem; right: 0; display: flex; gap: 2px; pointer-events: none }
.tags :global(.frost-tag:not(:only-child) svg) { display: none }

/* With no room beside the figure, this is a sheet along the bottom, which a drag can see through. */
@media (width < 60rem) {
  .inspector {
    position: fixed;
    z-index: 5;
    inset: auto 0 0;
    max-height: 45dvh;
    overflow-y: auto;
    box-shadow: 0 -4px 16px rgb(0 0 0 / 0.2);
  }

  .is-aside { opacity: 0.15 }
}
