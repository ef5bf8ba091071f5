.planner { display: grid; grid-template-columns: minmax(0, 1fr) 18.5rem; align-items: start; gap: .9rem }

.children {
  display: grid;
  grid-template-columns: repeat(auto-fit, minmax(16rem, 1fr));
  gap: .9rem;
  margin: 0;
  padding: 0;
  list-style: none;
}

aside { display: grid; gap: .45rem; padding: .9rem 1rem }
h3 { margin: 0; font-size: 1.1rem }
.picker { display: flex; justify-content: space-between; align-items: center; gap: .5rem }
.picker :global(select) { width: 7.5rem }
.picker span { display: grid; line-height: 1.2 }
.picker small { color: var(--muted-foreground); font-weight: normal }

.holders { display: flex; flex-wrap: wrap; justify-content: center; gap: .4rem 1.2rem; margin: 0; padding: 0; list-style: none }
.holders li { display: flex; align-items: center; gap: .35rem; margin: 0 }
.holders em { color: var(--primary-text); font-weight: 600 }

@media (max-width: 46rem) {
  .planner { grid-template-columns: minmax(0, 1fr) }
}
