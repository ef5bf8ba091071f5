.life { display: flex; flex-wrap: wrap; align-items: center; gap: 1rem 2rem; break-inside: avoid }
header { display: flex; flex-wrap: nowrap; flex: 1 1 20rem; align-items: center; gap: 1rem; margin: 0 }
header :global(.cameo) { width: 6rem; height: 6rem }
h3 { margin: 0; font-size: 1.5rem; line-height: 1.15 }
hgroup p { margin: .2rem 0 .5rem; color: var(--muted-foreground) }
ul { display: flex; flex-wrap: wrap; gap: .3rem .8rem; margin: 0; padding: 0; list-style: none }
li { margin: 0 }

.childhood { flex: 1 1 30rem; min-width: 0 }
.axis { stroke: var(--border); stroke-width: 1.5 }
text { fill: var(--muted-foreground); font-size: 13px; text-anchor: middle }
.total { fill: var(--foreground); font-weight: 600 }
rect, circle { fill: var(--role) }
.best { color: white }

@media (max-width: 30rem) {
  text { font-size: 19px }
}
