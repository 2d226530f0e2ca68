@import "stet/look";

@palette { color: #9c2436; gray: warm }

:root {
  color-scheme: light;
  --font-sans: "Iowan Old Style", "Palatino Linotype", Palatino, Georgia, "Liberation Serif", serif;
  --font-heading: var(--font-sans);
  --font-size: 17px;
  --radius: 4px;
  --night: #1f1220;
  --paper: #f8efd9;
  --ink: #3a2338;
  --faint-ink: #74606a;
  --red: #9c2436;
  --gold: #e2b655;
}

.tree-oak { --tree: #96561c; }
.tree-birch { --tree: #3f62a8; }
.tree-willow { --tree: #38753a; }

.rose { display: block; width: auto; height: var(--rose-size, 1rem); }

dialog.confirm { background: var(--paper); }

/* A toast would otherwise take an open dialog's colors. */
.toast { background: var(--paper); color: var(--ink); }

/* The mouse passes through a tooltip to the button below, whose own tooltip then takes over. */
.tip { pointer-events: none; }

/* The focus can bring a tooltip while the mouse is on another button, which it might hide. */
aside:has(button:hover:not([aria-describedby])) ~ .tip { visibility: hidden; }

html { background: var(--night); }

/* The theater is as large as fits the window's height, with room for the prompter below it. */
.house {
  display: grid;
  grid-template-columns: minmax(0, max(26rem, (100dvh - 7rem) * 1.376)) clamp(16rem, 32vw, 20.5rem);
  place-content: center;
  align-items: center;
  gap: min(1.25rem, 1.6vw);
  min-height: 100dvh;
  padding: 0.75rem min(1.25rem, 1.6vw);
  background: radial-gradient(ellipse at 40% 45%, #4a2a3e, var(--night) 75%);
}

.auditorium { position: relative; }

@media (orientation: portrait), (max-width: 38rem) {
  .house { grid-template-columns: minmax(0, 46rem); align-content: start; gap: 0.75rem; padding: 0.5rem 0.25rem; }
}

/* With the playbill on the right, a toast in its usual corner would cover the last row of buttons. */
@media (orientation: landscape) and (min-width: 38rem) {
  .toasts { --toasts-inset: 1rem auto auto 1rem; }
}

/* In a low window, the playbill scrolls past the theater. */
@media (orientation: landscape) and (min-width: 38rem) and (max-height: 49rem) {
  .auditorium { position: sticky; top: 0.75rem; align-self: start; }
}

@media (prefers-reduced-motion: reduce) {
  * { animation: none !important; transition: none !important; scroll-behavior: auto !important; }
}
