/* The flowers are yellow by night too, so the hatching over them stays dark. */
.exposed { --alarm: #b02a18; top: calc(50% - 10px); height: 20px; pointer-events: none }
