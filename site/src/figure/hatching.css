/* Its grid area runs from the top of one row to the top of the other, however tall they are. */
.band { grid-column: -2 / -1; inset-block: var(--bar-middle) calc(-1 * var(--bar-middle)); pointer-events: none }

/* The flowers are yellow by night too, so the hatching over them stays dark. */
.exposed { --alarm: #b02a18; top: calc(var(--row) / 2 - 10px); height: 20px; pointer-events: none }
