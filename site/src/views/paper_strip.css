#strip {
  --panel-width: clamp(12rem, min(72vw, 44vh), 26rem);
  display: flex;
  align-items: center;
  min-height: calc(var(--panel-width) * 0.67 + 8rem);
  overflow: auto hidden;
  padding: 1.75rem 0 1.75rem 2rem;
  outline-offset: -3px;
  scroll-behavior: smooth;
  scrollbar-color: var(--gold) transparent;
}

#strip-end { flex: 0 0 2rem; margin-right: auto; }
ol { display: flex; flex: none; margin: 0 0 0 auto; padding: 0; list-style: none; }

/* The panels lean alternate ways, and every other one is in shade. */
li { flex: none; margin: 0; perspective: 1600px; transform: skewY(-3.5deg); --shade: 0%; }
li:nth-child(even) { transform: skewY(3.5deg); --shade: 14%; }

.fold {
  position: relative;
  width: var(--panel-width);
  height: 100%;
  padding-top: 0.7rem;
  background: var(--paper);
  color: var(--ink);
  transform-origin: left;
  animation: unfold 0.55s ease-out;
}

.fold::after {
  content: "";
  position: absolute;
  inset: 0;
  background: linear-gradient(to right, rgb(30 14 40 / var(--shade)), rgb(30 14 40 / 3%));
}

.title { display: grid; place-content: center; width: 9rem; padding: 0.8rem; color: var(--red); font-size: 1.5rem; font-style: italic; font-weight: bold; line-height: 1.15; }
.title small { color: var(--faint-ink); font-size: 0.95rem; font-style: normal; }

svg { display: block; width: 100%; }
p { margin: 0; padding: 0.3rem 0.6rem 0; font-size: 0.9rem; line-height: 1.3; text-align: left; }
.turns { display: flex; flex-wrap: wrap; gap: 3px; padding-bottom: 0.5rem; }

.thread, .thread-edge { fill: none; stroke-linecap: round; stroke-linejoin: round; }
.thread-edge { stroke: #fffaf0; stroke-width: 16; }
.thread { stroke: #c2183c; stroke-width: 8; stroke-dasharray: 1; animation: stitch 1.3s ease-in-out; }
.join, .join-edge { fill: none; stroke-linecap: round; }
.join-edge { stroke: rgb(255 250 240 / 60%); stroke-width: 16; }
.join { stroke: var(--ink); stroke-width: 9; stroke-dasharray: 0 18; }
.knot { r: 11px; fill: var(--ink); stroke: #fffaf0; stroke-width: 4; }
.prize circle { fill: #fffaf0; stroke: #dd9f1e; stroke-width: 4; }

/* From end to end, the panels share the window, and are too small for their words. */
.whole ol, .whole li { flex: 1; min-width: 0; justify-content: center; }
.whole li { max-width: var(--panel-width); }
.whole .fold { width: auto; padding: 5% 0; }
.whole p { display: none; }
.whole .title { overflow: hidden; font-size: 0; white-space: nowrap; }

button { justify-self: center; margin-top: -1rem; color: var(--gold); text-decoration: underline; outline-color: var(--paper); }

@keyframes unfold { from { transform: rotateY(-120deg); } }
@keyframes stitch { from { stroke-dashoffset: 1; } }
