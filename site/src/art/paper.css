.paper-shadow { fill: rgb(30 14 40 / 22%); translate: 2px 2px; }
.paper-edge { fill: rgb(255 252 240 / 55%); translate: -0.6px -0.9px; }
