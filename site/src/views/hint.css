.band, .dashes { fill: none; stroke-linecap: round; }
.band { stroke: rgb(255 250 240 / 80%); stroke-width: 13; }
.dashes { stroke: var(--red); stroke-width: 5; stroke-dasharray: 10 14; animation: march 0.7s linear infinite; }
.tip { fill: var(--red); stroke: #fffaf0; stroke-width: 3; stroke-linejoin: round; pointer-events: none; }

@keyframes march { to { stroke-dashoffset: -24; } }
