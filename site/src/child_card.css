.child { display: flex; flex-direction: column; gap: .65rem; padding: .9rem 1rem }
header { display: flex; flex-wrap: nowrap; align-items: center; gap: .7rem; margin: 0 }
h3 { margin: 0; font-size: 1.3rem; line-height: 1.1 }
hgroup p, .too-small { margin: 0; color: var(--muted-foreground); font-size: .85rem }
.too-small { display: flex; align-items: center; min-height: 2.25rem }

.requests { display: flex; gap: .4rem }
.requests :global(select) { flex: 1; width: 0; text-overflow: ellipsis }
.requests [aria-pressed=true] { background: var(--primary); color: var(--primary-foreground) }

.mentoring { display: grid; grid-template-columns: auto minmax(0, 1fr); align-items: center; gap: .35rem .6rem }
.mentoring span { color: var(--muted-foreground); font-size: .85rem }
.mentoring :global(select) { width: 100% }
.mentoring p { grid-column: 1 / -1; margin: 0; font-size: .85rem; font-weight: 600 }
.mentoring .doomed { color: var(--primary-text); font-weight: normal }

.prospects, .pulls { display: grid; gap: .5rem; margin: 0; padding: 0; list-style: none }
.prospects li { display: grid; gap: .1rem; margin: 0; padding-left: .6rem; border-left: 3px solid var(--gold) }
.prospects .doomed { border-left-color: var(--border) }
.prospects small { color: var(--muted-foreground); font-size: .85rem }
.prospects .doomed small { color: var(--primary-text) }

.progress { display: grid; grid-template-columns: 5.5rem 1fr auto; align-items: center; gap: .5rem; font-size: .85rem }
/* The look gives whatever is in a label, but for its spans, a row to itself. */
progress { grid-column: auto; width: 100%; height: .55rem; accent-color: var(--role) }
progress::-webkit-progress-bar { height: 100% }
progress::-webkit-progress-value { height: 100%; background: var(--role) }
progress::-moz-progress-bar { background: var(--role) }

details { margin-top: auto; padding: 0; border: 0; font-size: .85rem }
summary { padding: 0; color: var(--muted-foreground); font-weight: normal }
.pulls { gap: .3rem; margin-top: .5rem }
.pulls li { display: flex; justify-content: space-between; align-items: center; gap: .5rem; margin: 0 }
