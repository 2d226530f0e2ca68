#strip {
  --panel-width: clamp(12rem, min(72vw, 44vh), 26rem);
  display: flex;
  align-items: center;
  min-height: calc(var(--panel-width) * 0.67 + 8rem);
  overflow: auto hidden;
  overflow-anchor: none; /* The first panel grows as the second unfolds, which would scroll the ending. */
  padding: 1.75rem 0 1.75rem 2rem;
  outline-offset: -3px;
  scroll-behavior: smooth;
  scrollbar-color: var(--gold) transparent;
}

/* The padding is the room after the last panel, and matches the box's before the first. */
ol { display: flex; flex: none; margin: 0 auto; padding: 0 2rem 0 0; list-style: none; }

/* The panels lean alternate ways, and every other one is in shade. */
li { flex: none; margin: 0; perspective: 1600px; transform: skewY(-3.5deg); --shade: 0%; }
li:nth-child(even) { transform: skewY(3.5deg); --shade: 14%; }

.fold {
  position: relative;
  width: var(--panel-width);
  height: 100%;
  padding-top: 0.7rem;
  background: var(--paper);
  color: var(--ink);
  transform-origin: left;
  animation: unfold 0.55s ease-out;
}

.fold::after {
  content: "";
  position: absolute;
  inset: 0;
  background: linear-gradient(to right, rgb(30 14 40 / var(--shade)), rgb(30 14 40 / 3%));
}

.title { display: grid; place-content: center; width: 9rem; padding: 0.8rem; color: var(--red); font-size: 1.5rem; font-style: italic; font-weight: bold; line-height: 1.15; }
.title small { color: var(--faint-ink); font-size: 0.95rem; font-style: normal; }

svg { display: block; width: 100%; }
p { margin: 0; padding: 0.3rem 0.6rem 0; font-size: 0.9rem; line-height: 1.3; text-align: left; }
.turns { display: flex; flex-wrap: wrap; gap: 3px; padding-bottom: 0.5rem; }

.thread, .thread-edge { fill: none; stroke-linecap: round; stroke-linejoin: round; }
.thread-edge { stroke: #fffaf0; stroke-width: 16; }
.thread { stroke: #c2183c; stroke-width: 8; stroke-dasharray: 1; animation: stitch 1.3s ease-in-out; }
.join, .join-edge { fill: none; stroke-linecap: round; }
.join-edge { stroke: rgb(255 250 240 / 75%); stroke-width: 16; }
.join { stroke: var(--ink); stroke-width: 9; stroke-dasharray: 0 18; }
.knot { r: 11px; fill: var(--ink); stroke: #fffaf0; stroke-width: 4; }
.prize circle { fill: #fffaf0; stroke: var(--prop-gold); stroke-width: 4; }

/* From end to end, it winds back and forth. rules/rows.stet counts on these heights. */
#strip.whole { min-height: 0; overflow: hidden auto; scrollbar-gutter: stable; margin: 0 4px; padding: 0; contain: size; }

.whole ol {
  --margin: calc(var(--line) * 0.2);
  --gap: calc(var(--line) * 0.6);
  --join-top: calc(var(--margin) + var(--join-height));
  display: grid;
  grid-template-columns: repeat(var(--columns), var(--column-width));
  row-gap: var(--gap);
  margin: auto;
  padding: 0;
}

.whole li { position: relative; perspective: none; transform: none; }
.whole .fold { width: auto; padding: var(--margin) 0; animation: none; }
.whole .title { padding: 0 6%; font-size: clamp(15px, var(--column-width) * 0.14, 2.5rem); }
.whole .title small { font-size: 0.8em; }
.whole p { padding: 0 3px; font-size: calc(var(--line) * 0.78); line-height: var(--line); white-space: nowrap; }
.whole .turns { display: grid; grid-template-columns: repeat(3, minmax(0, 1fr)); gap: 0 2px; }
.tight .caption span { font-size: 0; line-height: 0; }
.tight .thread { stroke-width: 14; }
.tight .thread-edge, .tight .join-edge { stroke-width: 26; }
.tight .join { stroke-width: 17; stroke-dasharray: 0 34; }

/* An arrowhead points into each panel. */
.whole li + li .fold::before {
  content: "";
  position: absolute;
  z-index: 1;
  top: calc(var(--join-top) - var(--line) / 2);
  left: 0;
  width: calc(var(--line) * 0.7);
  height: var(--line);
  background: var(--red);
  clip-path: polygon(0 0, 100% 50%, 0 100%);
}

.whole li.backward .fold::before { left: auto; right: 0; scale: -1 1; }

/* At the end of a row the paper bends round to the next, and so does a line that joins the two. */
.whole .bend { position: absolute; top: 0; left: 100%; width: var(--line); height: 100%; background: #dfd0ae; }
.whole .bend.down { z-index: 1; height: calc(100% + var(--gap) + 1px); border-top-right-radius: var(--line); }
.whole .bend.up { border-bottom-right-radius: var(--line); }
.whole .backward .down, .whole :not(.backward) > .up { left: auto; right: 100%; scale: -1 1; }

.whole .down:has(+ .fold .leaving)::after {
  content: "";
  position: absolute;
  inset: calc(var(--join-top) - 1px) 35% calc(-1 * var(--join-top)) 0;
  border: 2px dotted var(--ink);
  border-left: 0;
  border-radius: 0 var(--line) var(--line) 0;
}

button { justify-self: center; margin-top: -1rem; color: var(--gold); text-decoration: underline; outline-color: var(--paper); }

.whole + button { margin-top: 0; }

@keyframes unfold { from { transform: rotateY(-120deg); } }
@keyframes stitch { from { stroke-dashoffset: 1; } }
