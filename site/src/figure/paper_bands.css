/* The hatching repeats every 7 pixels, so with these heights its lines carry on into the next row. */
.above { top: 0; height: calc(var(--row) - 21px) }
.below { inset-block: calc(var(--row) - 21px) 0 }

@media screen {
  .above, .below { display: none }
}
