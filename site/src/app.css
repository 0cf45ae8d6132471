.manual { max-width: 100rem; margin-inline: auto; padding: 1rem clamp(0.6rem, 2vw, 2rem) 2rem }

header {
  display: flex;
  flex-wrap: wrap;
  align-items: center;
  justify-content: space-between;
  gap: 0.5rem 1.5rem;
  padding-bottom: 0.7rem;
  border-bottom: 4px double var(--ink);
}

h1 { margin: 0; font-size: clamp(1.45rem, 3vw, 1.9rem); font-weight: 700; line-height: 1.1 }
hgroup p { margin: 0.15rem 0 0; color: var(--faint); font: italic 1rem var(--font-heading) }

main {
  display: grid;
  grid-template-columns: minmax(0, 1fr) 20.5rem;
  grid-template-rows: auto 1fr;
  align-items: start;
  gap: 1rem;
  margin-top: 0.75rem;
}

aside {
  position: sticky;
  top: 0.75rem;
  display: grid;
  grid-row: span 2;
  gap: 1rem;
  max-height: calc(100dvh - 1.5rem);
  overflow-y: auto;
  scrollbar-width: thin;
}

footer { max-width: 46rem; margin-top: 1rem; color: var(--faint); font: 0.95rem var(--font-heading) }

@media (width < 60rem), print {
  main { display: flex; flex-direction: column; align-items: stretch }
  aside { display: contents }
}

/* This leaves room to scroll the end of the page out from under the selected variety's sheet. */
@media screen and (width < 60rem) {
  .has-selection { padding-bottom: 45dvh }
}

@media print {
  .manual { padding: 0; print-color-adjust: exact }
}
