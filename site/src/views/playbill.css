aside {
  display: flex;
  flex-direction: column;
  gap: 0.8rem;
  padding: 1.1rem;
  background: var(--paper);
  color: var(--ink);
  outline: 1px solid #c9b382;
  outline-offset: -7px;
  box-shadow: 0 14px 40px rgb(0 0 0 / 45%);
  text-align: center;
}

h2 { color: var(--red); font-size: 1.55rem; font-style: italic; }
hgroup p { margin: 0; color: var(--ink); font-size: 0.95rem; line-height: 1.3; text-wrap: balance; }

h3 {
  display: flex;
  align-items: center;
  gap: 0.6rem;
  margin-bottom: 0.5rem;
  color: var(--faint-ink);
  font-size: 0.72rem;
  letter-spacing: 0.1em;
  text-transform: uppercase;
}

h3::before, h3::after { content: ""; flex: 1; border-top: 1px solid #d8c69b; }
ol { display: flex; justify-content: center; gap: 4px; margin: 0; padding: 0; list-style: none; }
li { margin: 0; }

button { background: var(--paper-button); color: var(--ink); }
button:hover:where(:enabled) { background: var(--paper-button-hover); }
button[aria-pressed="true"], button.under-way { background: var(--red); color: white; }

nav { display: flex; flex-wrap: wrap; gap: 4px; }
nav div { display: grid; flex: 1; grid-template-rows: 1fr; gap: 2px; }
nav button { flex-direction: column; gap: 0; padding: 0.25rem 0; line-height: 1.15; }
nav .strip { flex-direction: row; gap: 3px; min-height: 1.5rem; padding: 0; font-size: 0.8rem; }
nav .encores { flex-basis: 100%; min-height: 1.7rem; }
.bouquet { display: flex; }

#props li { position: relative; flex: 0 1 3.4rem; min-width: 0; color: var(--faint-ink); font-size: 0.78rem; }
#props li > svg { display: block; width: 2.6rem; margin: auto; border: 2px dashed #c9b382; border-radius: 50%; }
#props .next { color: var(--red); font-weight: bold; }
#props .next > svg { border: 2px solid var(--prop-gold); background: white; box-shadow: 0 0 0 2px var(--prop-gold); }
#props .fetched > svg { border: 2px solid #3d7a3a; }

.tick {
  position: absolute;
  top: -3px;
  right: 0;
  display: grid;
  padding: 2px;
  border-radius: 50%;
  background: #3d7a3a;
  color: white;
}

#winding { flex-wrap: wrap; align-content: start; min-height: 3.1rem; font-size: 0.85rem; line-height: 1.4rem; }
.aside { color: var(--faint-ink); font-style: italic; }

footer { display: grid; justify-items: center; gap: 0.5rem; margin-top: auto; --gap: 6px; }
footer p { margin: 0; font-size: 0.95rem; }
