.seam { fill: none; stroke: #0002; stroke-width: 2 }
.stripes { fill: none; stroke: #fff5; stroke-width: 6 }
.dots { fill: none; stroke: #fff9; stroke-width: 5; stroke-linecap: round; stroke-dasharray: 0 13 }
.necklace { fill: none; stroke: #0002; stroke-width: 5 }
.collar { fill: var(--paper) }

.face { transition: transform .4s }
.cheek { fill: #e2564a; opacity: .25 }
.line, .eyes, .nose, .wisp, .glasses { fill: none; stroke-width: 2; stroke-linecap: round }
.line, .eyes, .glasses { stroke: #2b1a15 }
.eyes { stroke-width: 5 }
.glasses { stroke-width: 1.5; fill: #fff3 }
.wisp { stroke-width: 3 }
.mouth { fill: #6e1f1c }
.paper { fill: var(--role); stroke: #fffaf0aa; stroke-width: 1.2; stroke-linejoin: round }
.crown { color: white }

@media (prefers-reduced-motion: no-preference) {
  .talking { animation: talk .26s 6 alternate; transform-box: fill-box; transform-origin: center }
  .mood-speaking { animation: bounce .4s 4 alternate ease-in-out }
}

@keyframes talk { to { transform: scaleY(.35) } }
@keyframes bounce { to { transform: translateY(-7px) rotate(1.5deg) } }
