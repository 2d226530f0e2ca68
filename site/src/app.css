p { margin: 0; text-align: center; line-height: 1.3; }
#prompter { margin-top: 0.6rem; color: var(--paper); font-size: clamp(1rem, 1.9vw, 1.45rem); font-style: italic; }
.how-to { color: #c4a9b4; font-size: 0.9rem; }

/* Here a line may wrap, which mustn't jog the playbill. */
@media (max-width: 30rem) {
  #prompter { min-height: 2.6em; align-content: center; text-wrap: balance; }
}

.unfold { position: absolute; top: 42%; left: 50%; translate: -50%; background: var(--gold); color: var(--night); font-weight: bold; }
