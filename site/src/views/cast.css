mask { mask-type: alpha; }

.medal { opacity: 0.72; }
.backing { fill: #fffaf0; stroke: var(--faint-ink); stroke-width: 2; stroke-dasharray: 5 5; }
.tag { fill: var(--faint-ink); }
text { fill: white; font: bold 16px system-ui, sans-serif; text-anchor: middle; }
.ripple { fill: none; }

.next .medal { opacity: 1; animation: bob 1s ease-in-out infinite alternate; }
.next .backing { stroke: var(--prop-gold); stroke-width: 4; stroke-dasharray: none; }
.next .tag { fill: var(--red); }
.next .ripple { stroke: white; stroke-width: 4; animation: ripple 2s ease-out infinite; }

@keyframes bob { to { translate: 0 -7px; } }

@keyframes ripple {
  from { scale: 0.4; }
  to { scale: 1.2; opacity: 0; }
}

.sign rect { fill: var(--tree); stroke: var(--paper); stroke-width: 2; }
.sign text { font: bold 17px var(--font-sans); }
