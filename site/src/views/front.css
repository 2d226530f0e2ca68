text { fill: var(--ink); font-size: 24px; font-style: italic; text-anchor: middle; }
tspan { font-style: normal; font-weight: bold; }
.title { fill: var(--red); font-size: 36px; font-weight: bold; }

.curtain { scale: 0 1; animation: draw-back 1.1s ease-in-out; }
.curtain.closed { scale: 1 1; transition: scale 1.1s 0.6s ease-in-out; }

@keyframes draw-back { from { scale: 1 1; } }
