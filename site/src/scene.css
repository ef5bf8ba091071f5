.scene { display: block; width: 100% }

.decade-1960 { --wall: #c5d6c3; --motif: #e6efdd; --motif-size: 9; --panel: #6f9484; --trim: #c5533c }
.decade-1970 { --wall: #efd29b; --motif: #e8bb74; --motif-size: 32; --panel: #96643a; --trim: #75863a }
.decade-1980 { --wall: #f0d3cb; --motif: #fae9e1; --motif-size: 15; --motif-shape: square; --panel: #8fa3b3; --trim: #2f8c8c }
.decade-1990 { --wall: #cbd9e6; --motif: #f6edc9; --motif-size: 6; --panel: #47627f; --trim: #d9a23a }

.sitter[data-place=bed] { opacity: 0 }
.veil { fill: var(--paper); opacity: .55 }

.name-card rect { fill: white; stroke: #d9c9a9 }
.name-card text { font: italic 18px var(--font-heading); fill: var(--ink); text-anchor: middle }

.token { fill: var(--gold); stroke: #94620a; stroke-width: 1.5 }

@media (prefers-reduced-motion: no-preference) {
  .sitter { transition: transform .35s ease-in-out, opacity .4s }
  .token.won { transition: transform .8s .5s cubic-bezier(.4, -.2, .3, 1.15) }
}
