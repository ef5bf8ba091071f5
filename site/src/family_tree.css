.scroller { overflow-x: auto }

.tree {
  position: relative;
  min-width: calc(var(--columns) * 2.9rem);
  max-width: calc(var(--columns) * 4.5rem);
  height: calc(var(--rows) * 9.375rem);
  margin: auto;
}

.tree > svg { width: 100%; height: 100% }
path { fill: none; stroke: #a98e6c; stroke-width: 2; vector-effect: non-scaling-stroke }

.relative {
  position: absolute;
  left: calc(var(--column) / var(--columns) * 100%);
  top: calc(var(--row) / var(--rows) * 100%);
  translate: -50%;
  display: grid;
  justify-items: center;
  gap: .1rem;
  width: 5.5rem;
  padding: 0;
  line-height: 1.2;
}

.relative :global(.cameo) { width: 4rem; height: 4rem; outline: 2px solid #a98e6c }
.relative:hover :global(.cameo) { outline: 3px solid var(--primary) }
.relative :global(.role-name) { font-size: .72rem }
.relative :global(.role-name svg) { display: none }
.gone :global(.cameo) { filter: sepia(.9) }
b { font: 600 1.05rem var(--font-heading) }
small { color: var(--muted-foreground) }
.once { font-size: .72rem; font-style: italic; line-height: 1.1; text-align: center; white-space: normal }
