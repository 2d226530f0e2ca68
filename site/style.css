@import "stet/look";

@palette { color: #9c2436; gray: warm }

:root {
  color-scheme: light;
  --font-sans: "Iowan Old Style", "Palatino Linotype", Palatino, Georgia, "Liberation Serif", serif;
  --font-heading: var(--font-sans);
  --font-size: 17px;
  --radius: 4px;
  --night: #1f1220;
  --paper: #f8efd9;
  --ink: #3a2338;
  --faint-ink: #74606a;
  --red: #9c2436;
  --gold: #e2b655;
  --prop-gold: #dd9f1e;
  --paper-button: #ebdcb6;
  --paper-button-hover: #e2ce9c;
}

.tree-oak { --tree: #96561c; }
.tree-birch { --tree: #3f62a8; }
.tree-willow { --tree: #38753a; }

.rose { display: block; width: auto; height: var(--rose-size, 1rem); }

dialog.confirm { background: var(--paper); }

/* Toasts hang from the window's left edge, at the top, far from the buttons that end a strip. A
   click passes through them, except on the ×, which is in the margin that has no buttons. */
.toasts { --toasts-inset: 0 auto auto 0; pointer-events: none; }
.toast-dismiss { width: 1.3rem; min-width: 0; pointer-events: auto; }

/* A toast would otherwise take an open dialog's colors and centering. */
.toast {
  flex-direction: row-reverse;
  gap: 0.25rem;
  padding: 0.2rem 0.5rem 0.2rem 0;
  border-left: 0;
  border-radius: 0 var(--radius) var(--radius) 0;
  background: var(--paper);
  color: var(--ink);
  font-size: 0.9rem;
  text-align: left;
}

/* The mouse passes through a tooltip to the button below, whose own tooltip then takes over. */
.tooltip { pointer-events: none; }

/* The focus can bring a tooltip while the mouse is on another button, which it might hide. */
aside:has(button:hover:not([aria-describedby])) ~ .tooltip { visibility: hidden; }

html { background: var(--night); }

/* The theater is as large as fits the window's height, with room for the prompter below it. */
.house {
  display: grid;
  grid-template-columns: minmax(0, max(26rem, (100dvh - 7rem) * 1.376)) clamp(16rem, 32vw, 20.5rem);
  place-content: center;
  align-items: center;
  gap: min(1.25rem, 1.6vw);
  min-height: 100dvh;
  padding: 0.75rem min(1.25rem, 1.6vw);
  background: radial-gradient(ellipse at 40% 45%, #4a2a3e, var(--night) 75%);
}

.auditorium { position: relative; }

@media (orientation: portrait), (max-width: 38rem) {
  .house { grid-template-columns: minmax(0, 46rem); align-content: start; gap: 0.75rem; padding: 0.5rem 0.25rem; }
}

/* In a low window, the playbill scrolls past the theater. */
@media (orientation: landscape) and (min-width: 38rem) and (max-height: 49rem) {
  .auditorium { position: sticky; top: 0.75rem; align-self: start; }
}

@media (prefers-reduced-motion: reduce) {
  * { animation: none !important; transition: none !important; scroll-behavior: auto !important; }
}
