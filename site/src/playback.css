.bubble {
  position: absolute;
  left: calc(50% + var(--x) * var(--unit));
  top: calc(66 * var(--unit));
  translate: -50% -100%;
  width: max-content;
  max-width: calc(400 * var(--unit));
  margin: 0;
  padding: .35em .8em;
  border: 2px solid var(--role);
  border-radius: 1em;
  background: white;
  font: calc(19 * var(--unit)) / 1.2 var(--font-heading);
}

.bubble::after {
  content: "";
  position: absolute;
  left: 50%;
  top: 100%;
  translate: -50%;
  border: .3em solid transparent;
  border-top: calc(var(--tail) * var(--unit)) solid var(--role);
}

.playback { display: flex; flex-wrap: wrap; align-items: center; gap: 1rem 2rem; padding: 1rem 1.25rem }
.courses { display: flex; gap: .9rem; margin: 0; padding: 0; list-style: none; color: var(--muted-foreground) }
.courses li { margin: 0; padding-bottom: .15rem; border-bottom: 3px solid transparent }
.courses [aria-current] { border-color: var(--primary); color: var(--foreground) }

/* The words start higher or lower with each turn, and the browser mustn't scroll to follow them. */
.telling { display: grid; flex: 1 1 20rem; min-height: 5.5rem; overflow-anchor: none }
.narration, .spacer { display: grid; grid-area: 1 / 1; align-content: center; gap: .4rem }
.spacer { visibility: hidden }
.telling p { margin: 0; font: 1.3rem / 1.3 var(--font-heading) }
.telling .lesson { font-size: 1.1rem }
.won { color: var(--muted-foreground) }
strong { color: var(--primary-text) }

@media (prefers-reduced-motion: no-preference) {
  .bubble { animation: pop .25s ease-out; transform-origin: bottom }
}

@keyframes pop { from { opacity: 0; transform: scale(.7) } }
