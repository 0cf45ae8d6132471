<svg xmlns="http://www.w3.org/2000/svg" viewBox="-8 -8 16 16" stroke="#29241b" stroke-width=".8">
  <g fill="#fffaf0">
    <circle cy="-3.6" r="2.5"/>
    <circle cx="3.4" cy="-1.1" r="2.5"/>
    <circle cx="2.1" cy="2.9" r="2.5"/>
    <circle cx="-2.1" cy="2.9" r="2.5"/>
    <circle cx="-3.4" cy="-1.1" r="2.5"/>
  </g>
  <circle r="1.8" fill="#b9741a"/>
</svg>
