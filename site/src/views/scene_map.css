#map { display: block; width: 100%; max-width: 24rem; margin: auto; }

rect { fill: #fffaf0; stroke: #c9b382; transition: fill 0.2s; }
text { fill: var(--ink); font-size: 13px; text-anchor: middle; }
.goal rect { stroke: var(--prop-gold); stroke-width: 3.5; }
.here rect { fill: var(--red); }
.here text { fill: white; }

/* Each tree has a line of its own, as well as a color. */
.shaft { fill: none; stroke: var(--tree); stroke-width: 2; }
.tree-birch .shaft { stroke-dasharray: 5 2; }
.tree-willow .shaft { stroke-dasharray: 2 2; }
.second .shaft { stroke: none; }
.tip { fill: var(--tree); }

#found { margin: 0; font-size: 0.85rem; font-style: italic; }

.legend { display: flex; flex-wrap: wrap; justify-content: center; gap: 0 0.45rem; margin: 0; color: var(--faint-ink); font-size: 0.78rem; }
.legend span { display: flex; align-items: center; gap: 2px; color: var(--tree); font-weight: bold; }
.legend svg { width: 20px; }
