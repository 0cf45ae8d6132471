.drawing {
  --names: 12.5rem;
  --row: 2.25rem;
  --axis: 1.6rem;
  position: relative;
  padding-block: calc(var(--axis) + 1rem) 0.6rem;
  overflow: clip;
}

/* This lies behind the lanes, and is as wide as they are, so it shares their scale. */
.underlay { position: absolute; inset: 0 0 0 var(--names); pointer-events: none }

.month { inset-block: 0; border-left: 1px solid var(--rule) }

.month span {
  display: block;
  overflow: hidden;
  border-bottom: 1px solid var(--ink);
  font: 600 0.72rem / var(--axis) var(--font-label);
  letter-spacing: 0.1em;
  text-align: center;
  text-transform: uppercase;
  white-space: nowrap;
}

.spring, .autumn { inset-block: calc(var(--axis) + 1px) 0; color: var(--frost) }
.spring { border-right: 1.5px dashed; text-align: right }
.autumn { border-left: 1.5px dashed }
.frost span { display: block; padding: 3px 5px; font: 0.7rem / 1.1 var(--font-label) }
.frost b { white-space: nowrap }

.relatives, .plantings { position: relative }
.relatives + .relatives { margin-top: 0.25rem; border-top: 1px solid var(--rule) }
h2 { margin: 0; padding: 0.3rem 0.75rem 0; font: 600 0.95rem / 1.25 var(--font-heading) }
h2 small { margin-left: 0.3rem; color: var(--faint); font: 0.72rem var(--font-label) }

.planting { display: grid; grid-template-columns: var(--names) 1fr; height: var(--row) }
.lane { position: relative }

.name {
  display: flex;
  align-items: center;
  gap: 0.45rem;
  min-width: 0;
  padding-inline: 0.75rem 0.25rem;
  font-size: 0.85rem;
}

.name span { overflow: hidden; text-overflow: ellipsis; white-space: nowrap }

.legend {
  display: flex;
  flex-wrap: wrap;
  gap: 0.4rem 1rem;
  margin: 0;
  padding: 0.6rem 0.75rem;
  border-top: 1px solid var(--ink);
  font: 0.75rem var(--font-label);
}

.legend li { display: flex; align-items: center; gap: 0.35rem; margin: 0 }
.legend i { width: 1.4rem; height: 1rem }
