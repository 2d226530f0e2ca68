.curtain-call {
  display: grid;
  grid-template-columns: minmax(0, 1fr);
  grid-auto-rows: max-content;
  align-content: safe center;
  gap: 1rem;
  width: 100vw;
  max-width: none;
  height: 100dvh;
  max-height: none;
  margin: 0;
  padding: 1rem 0;
  border: 0;
  border-radius: 0;
  background:
    radial-gradient(ellipse, transparent, var(--night) 90%),
    repeating-linear-gradient(to right, #6d1728, #4b1020 2rem, #6d1728 4rem);
  color: var(--paper);
  text-align: center;
  animation: fade-in 0.6s;
}

hgroup, #unkept, .choices { padding: 0 1rem; }
h2 { color: var(--gold); font-size: clamp(2rem, 8vh, 4rem); font-style: italic; }
p { color: var(--paper); font-size: 1.1rem; text-wrap: balance; }
#unkept { margin: 0; font-style: italic; }
.choices { justify-content: center; }
button { background: rgb(248 239 217 / 16%); color: var(--paper); outline-color: var(--paper); }
button:hover { filter: brightness(1.15); }
.onward { background: var(--gold); color: var(--night); font-weight: bold; }

#roses { display: flex; justify-content: center; gap: clamp(1rem, 5vw, 3rem); margin: 0 0 0.5rem; padding: 0; }
#roses li { display: grid; justify-items: center; margin: 0; --rose-size: clamp(1.5rem, 7vh, 3.5rem); }
#roses li:not(.won) span { filter: grayscale(1); opacity: 0.3; }

/* From end to end, the strip takes all the height that the rest can spare. */
.curtain-call:has(:global(.whole)) { grid-template-rows: max-content minmax(12rem, 1fr); gap: 0.6rem; }
.curtain-call:has(:global(.whole)) h2 { font-size: 2rem; }
.curtain-call:has(:global(.whole)) #roses li { --rose-size: 1.5rem; }

@keyframes fade-in { from { opacity: 0; } }
