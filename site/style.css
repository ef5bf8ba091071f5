@import "stet/look";

@palette { color: #a8402c; gray: warm }

:root {
  --font-heading: "Iowan Old Style", "Palatino Linotype", Palatino, Georgia, "Liberation Serif", serif;
  --ink: #3a2a22;
  --paper: #fffaf0;
  --gold: #f2b822;
}

/* Each of these is dark enough to carry white. */
.role-joker { --role: #c9601a }
.role-scholar { --role: #2f5fa8 }
.role-gossip { --role: #a8467f }
.role-artist { --role: #0f8078 }
.role-helper { --role: #4c8232 }
.role-cook { --role: #8c5a2b }
.role-rebel { --role: #b92d2d }
.role-peacemaker { --role: #3483a3 }
.role-entertainer { --role: #cc3a6b }
.role-dreamer { --role: #6a5bb8 }
.role-daredevil { --role: #96740a }
.role-magician { --role: #4b3470 }

.emblem svg { width: 24px; height: 24px; stroke-width: 2.4 }

.role-name {
  display: inline-flex;
  align-items: center;
  gap: .3em;
  padding: .1em .6em .1em .45em;
  border-radius: 1em;
  background: var(--role);
  color: white;
  font: 600 .82rem / 1.4 var(--font-sans);
  vertical-align: -.1em;
  white-space: nowrap;
}
.role-name svg { width: 1.05em; height: 1.05em }

.cameo { flex: none; width: 3.2rem; height: 3.2rem; border-radius: 50%; background: #b9cdbb }

h2, h3 { font-family: var(--font-heading) }
html, body { background: light-dark(#f6eedf, #120e0c) }
main, .masthead { max-width: 76rem; margin: auto; padding: 0 1rem }
.screen { display: grid; grid-template-columns: minmax(0, 1fr); gap: .8rem; padding: .7rem 0 3rem }

.masthead { display: flex; flex-wrap: wrap; align-items: center; gap: 0 2rem; padding-top: .4rem }
.masthead h1 { margin: 0; color: var(--primary-text); font-size: 1.25rem; font-style: italic }
.masthead .row { gap: 0; margin-left: auto }
.masthead [role=tablist] { border: 0; box-shadow: none }

@media (max-width: 46rem) {
  .masthead { gap: 0 .5rem }
  .masthead [role=tablist] { order: 1; width: 100% }
}

.lost-save { display: flex; justify-content: space-between; align-items: center; gap: 1rem; max-width: none; margin-top: .7rem }
.lost-save button { flex: none }

.help { width: 40rem; max-width: calc(100vw - 2rem) }
.help h2 { outline: none; font-size: 1.5rem }
.help h3 { font-size: 1.1rem }

@media print {
  .unprinted { display: none }
  html, body { background: none }
}

.heading { display: flex; flex-wrap: wrap; justify-content: space-between; align-items: center; gap: .5rem 1rem }
.heading hgroup { display: flex; flex-wrap: wrap; align-items: baseline; gap: 0 .8rem }
.heading h2 { margin: 0; font-size: clamp(1.35rem, 4vw, 1.7rem); overflow-wrap: anywhere }
.heading p { margin: 0; color: var(--muted-foreground) }

.leaf-of-album { padding: clamp(.9rem, 3vw, 2rem); border-radius: 6px 14px 14px 6px; background: light-dark(#ebdfc6, #2b231e) }
.developing { max-width: 54rem; margin-inline: auto }
.ledger { display: grid; grid-template-columns: minmax(0, 1fr); gap: .6rem }
.ledger h3 { font-size: 1.2rem }

@media (prefers-reduced-motion: no-preference) {
  .developing .scene { animation: develop 1.6s ease-out }
}

@keyframes develop { from { opacity: .05 } }

.bulletin { display: flex; flex-wrap: wrap; gap: .3rem 1.5rem; margin: 0; padding: .5rem .9rem; border-left: 4px solid var(--gold); border-radius: 0 8px 8px 0; background: var(--card); font: 1.05rem / 1.4 var(--font-heading); list-style: none }
p.bulletin { display: block; max-width: none }
.bulletin li { margin: 0 }
