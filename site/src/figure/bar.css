.bar { top: calc(var(--row) / 2 - 1rem); height: 2rem; display: flex; align-items: center }
.bar:hover > div { box-shadow: 0 2px 0 var(--rule) }

/* Each of these is the room between the bar and the calendar's edge. A date that doesn't fit beside
   its icon goes under it, and if it's still too wide, it slides in under the bar. */
.start, .finish {
  position: absolute;
  container-type: inline-size;
  display: flex;
  flex-wrap: wrap;
  align-items: center;
  row-gap: 4px;
  font: 0.72rem / 1 var(--font-label);
  white-space: nowrap;
  pointer-events: none;
}

.start { right: 100%; flex-direction: row-reverse; --slide: max(0px, 100% - 100cqw) }
.finish { left: 100%; --slide: min(0px, 100cqw - 100%) }

.bar > span > :global(*) {
  flex: none;
  translate: var(--slide);
  border-radius: 4px;
  background: color-mix(in srgb, var(--plate) var(--label-opacity, 85%), transparent);
  pointer-events: auto;
}

.bar > span > span { z-index: 1; padding-inline: 3px }

/* The bar mustn't show through a date that may have slid over it. The last can say "next year". */
@container (width < 2.75rem) {
  .start > span { --label-opacity: 100% }
}

@container (width < 6.5rem) {
  .finish > span { --label-opacity: 100% }
}

/* This tick marks the sowing day itself, to line up with the shading. */
.bar::before { content: ""; height: 24px; border-left: 2px solid var(--ink) }

.bar :global(svg) { box-sizing: content-box; width: 15px; height: 15px; stroke-width: 1.7 }
.start :global(svg) { padding-right: 3px }
.finish :global(svg) { padding-left: 3px }

.cage { height: 30px; border-radius: 9px 9px 0 0 }

.cage b {
  position: absolute;
  bottom: 0;
  padding-inline: 3px;
  background: var(--ink);
  color: var(--plate);
  font: 700 0.68rem var(--font-label);
}
