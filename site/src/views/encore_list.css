.encores { width: min(32rem, 100vw - 1rem); max-width: none; padding: 1.1rem; background: var(--paper); color: var(--ink); }

header { display: flex; align-items: center; justify-content: space-between; }
h2 { margin: 0; color: var(--red); font-size: 1.55rem; font-style: italic; }

button:not(.primary, .link) { background: var(--paper-button); color: var(--ink); }
button:not(.primary, .link):hover { background: var(--paper-button-hover); }

.offers { display: flex; flex-wrap: wrap; align-items: end; justify-content: space-between; gap: 0.5rem 1rem; margin: 0.8rem 0; }
form { display: flex; flex-direction: row; align-items: end; gap: 6px; }
form button { align-self: end; }
input { width: 7rem; }
[role="alert"] { flex-basis: 100%; margin: 0; color: var(--red); font-weight: bold; }

.none-yet { margin: 1.2rem 0 0.4rem; color: var(--faint-ink); font-style: italic; text-align: center; }
.encores :global(table) { min-width: 0; table-layout: auto; }
.encores :global(th), .encores :global(td) { min-width: 0; padding-inline: 0.4rem; text-align: start; }
.link { white-space: nowrap; }
.bouquet { display: flex; --rose-size: 1.2rem; }
