.photograph { display: grid; align-content: start; gap: 1rem; margin-block: 0; break-inside: avoid }

/* The gradients are the four paper corners that hold the print in the album. */
.print { position: relative; padding: .7rem .7rem 0; background: var(--paper); box-shadow: 0 2px 8px #0004; rotate: -.5deg }
.photograph:nth-of-type(even) .print { rotate: .5deg }
.print::after {
  /* A browser that leaves out backgrounds would print this box solid white, over the picture. */
  -webkit-print-color-adjust: exact;
  print-color-adjust: exact;
  content: "";
  position: absolute;
  inset: -3px;
  background:
    linear-gradient(45deg, #5a4032 15px, transparent 15.5px),
    linear-gradient(135deg, #5a4032 15px, transparent 15.5px),
    linear-gradient(225deg, #5a4032 15px, transparent 15.5px),
    linear-gradient(315deg, #5a4032 15px, transparent 15.5px);
}

.film-1960 :global(.scene) { filter: brightness(.94) sepia(.42) }
.film-1970 :global(.scene) { filter: brightness(.97) sepia(.2) saturate(1.1) }
.film-1980 :global(.scene) { filter: saturate(1.15) }

/* In a narrow window, the name cards in the picture are too small to read. */
.names { display: none; margin: .5rem 0 0; color: var(--ink); font: .95rem / 1.35 var(--font-heading); text-align: center }
@media (width < 600px) {
  .names { display: block }
}

.year { display: block; color: var(--ink); font: italic 1.25rem / 2.1rem var(--font-heading); text-align: center }

figcaption { display: grid; gap: .55rem; padding: 0 .4rem; color: inherit; font: 1.08rem / 1.4 var(--font-heading); text-align: start }
figcaption p { margin: 0 }
.note-triumph { color: var(--primary-text); font-weight: 600 }
.note-triumph::before { content: "♛ " / "" }
