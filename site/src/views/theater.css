#theater {
  display: block;
  width: 100%;
  cursor: pointer;
  touch-action: none;
  user-select: none;
  -webkit-tap-highlight-color: transparent;
}

.target { fill: rgb(255 255 255 / 45%); stroke: var(--ink); stroke-width: 1.5; stroke-dasharray: 4 3; }
