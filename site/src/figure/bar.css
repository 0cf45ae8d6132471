.bar {
  top: calc(var(--row) / 2 - 1rem);
  height: 2rem;
  display: flex;
  align-items: center;
  cursor: grab;
  touch-action: pan-y;
  user-select: none;
}

.bar:hover > div { box-shadow: 0 2px 0 var(--rule) }
.is-held { cursor: grabbing }
.bar[aria-readonly="true"] { cursor: pointer }

.start, .finish {
  position: absolute;
  display: flex;
  align-items: center;
  gap: 3px;
  padding-inline: 3px;
  border-radius: 4px;
  background: color-mix(in srgb, var(--plate) var(--label-opacity, 85%), transparent);
  font: 0.72rem var(--font-label);
  white-space: nowrap;
}

/* This tick marks the sowing day itself, to line up with the shading. */
.bar::before { content: ""; height: 24px; border-left: 2px solid var(--ink) }

.start { right: 100% }
.finish { left: 100% }
.bar :global(svg) { width: 15px; height: 15px; stroke-width: 1.7 }

.cage { height: 30px; border-radius: 9px 9px 0 0 }

.cage b {
  position: absolute;
  bottom: 0;
  padding-inline: 3px;
  background: var(--ink);
  color: var(--plate);
  font: 700 0.68rem var(--font-label);
}
