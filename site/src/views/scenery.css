.wipe, .wipe-shadow, .tracks { fill: none; stroke-linejoin: round; }
.wipe { stroke: #fffaf0; stroke-width: 2.5; }
.wipe-shadow { stroke: rgb(30 14 40 / 16%); stroke-width: 8; }
.tracks { stroke: rgb(255 255 255 / 75%); stroke-width: 2.5; stroke-linecap: round; }

.weather { animation: drift 13s linear infinite; }
.weather.rising { animation-direction: reverse; }

@keyframes drift {
  50% { translate: 26px 160px; }
  100% { translate: 0 320px; }
}
