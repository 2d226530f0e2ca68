#theater {
  display: block;
  width: 100%;
  cursor: pointer;
  touch-action: none;
  user-select: none;
  -webkit-tap-highlight-color: transparent;
}

.target { fill: rgb(255 255 255 / 45%); stroke: var(--ink); stroke-width: 1.5; stroke-dasharray: 4 3; }

/* The paper's grain has a layer of its own, so that it isn't painted again for each frame. */
.grained { position: relative; }

.grained::after {
  content: "";
  position: absolute;
  inset: 3% 0 0;
  background: url(/grain.svg);
  pointer-events: none;
  will-change: transform;
}
