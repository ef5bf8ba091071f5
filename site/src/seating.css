/* Each row of the list is a clear column over one chair, so a person can be picked up anywhere. */
.seating {
  position: absolute;
  inset: calc(90 * var(--unit)) 0 calc(14 * var(--unit));
  display: flex;
  flex-wrap: nowrap;
  justify-content: center;
  align-items: stretch;
  gap: 0;
  margin: 0;
  padding: 0;
}

.seating :global(.sortable-row) {
  display: flex;
  flex: none;
  flex-direction: column-reverse;
  align-items: center;
  gap: 0;
  width: calc(88 * var(--unit));
  padding: 0;
  border: 0;
  border-radius: 10px;
  background: none;
  box-shadow: none;
  cursor: grab;
}

.seating :global(.sortable-row:hover) { background: #ffffff24 }

.seating :global(.sortable-handle) {
  width: calc(82 * var(--unit));
  height: calc(30 * var(--unit));
  min-height: 0;
  margin: 0;
  padding: 0 calc(23.5 * var(--unit));
  background: radial-gradient(circle, #8b7358 28%, transparent 34%) 50% 25% / calc(7 * var(--unit)) calc(7 * var(--unit)) repeat-x content-box;
  opacity: 1;
}

.seat-card {
  position: relative;
  display: grid;
  place-content: center;
  justify-items: center;
  width: calc(82 * var(--unit));
  height: calc(46 * var(--unit));
  border: 1px solid #d9c9a9;
  border-radius: 3px;
  background: white;
  box-shadow: 0 1px 3px #3a2a2233;
  color: var(--ink);
  line-height: 1.15;
}

.seat-card b { font: italic calc(19 * var(--unit)) / 1.15 var(--font-heading) }
.seat-card small {
  display: flex;
  align-items: center;
  gap: .2em;
  color: var(--role, #6b5a4c);
  font-size: calc(11 * var(--unit));
  white-space: nowrap;
}
.seat-card small :global(svg) { width: .9em; height: .9em; fill: currentColor }

.duties { position: absolute; top: calc(-15 * var(--unit)); left: calc(-3 * var(--unit)); display: flex; gap: 2px }
.duties span { display: flex; padding: calc(4 * var(--unit)); border-radius: 50%; background: var(--role, var(--ink)); color: white }
.duties :global(svg) { width: calc(14 * var(--unit)); height: calc(14 * var(--unit)) }

.thought { color: var(--role) }
.thought circle { fill: white; stroke: var(--role); stroke-width: 1.5 }

@media (prefers-reduced-motion: no-preference) {
  .thought { transition: transform .35s ease-in-out }
}
