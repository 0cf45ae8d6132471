.bar {
  inset-block: 2px;
  display: flex;
  align-items: center;
  user-select: none;
}

.start, .finish {
  position: absolute;
  display: flex;
  align-items: center;
  gap: 3px;
  padding-inline: 3px;
  font: 0.72rem var(--font-label);
  white-space: nowrap;
}

.start { right: 100% }
.finish { left: 100% }
.bar :global(svg) { width: 15px; height: 15px; stroke-width: 1.7 }
