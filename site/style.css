@import "stet/look";

@palette { color: #9c2436; gray: warm }

:root {
  color-scheme: light;
  --font-sans: "Iowan Old Style", "Palatino Linotype", Palatino, Georgia, "Liberation Serif", serif;
  --font-heading: var(--font-sans);
  --font-size: 17px;
  --radius: 4px;
  --night: #1f1220;
  --paper: #f8efd9;
  --ink: #3a2338;
  --faint-ink: #74606a;
  --red: #9c2436;
  --gold: #e2b655;
}

body { background: radial-gradient(ellipse at 40% 45%, #4a2a3e, var(--night) 75%) fixed var(--night); }

.house { max-width: 60rem; margin: auto; }
