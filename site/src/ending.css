.then-and-now { display: grid; grid-template-columns: repeat(auto-fit, minmax(min(100%, 22rem), 1fr)); align-items: center; gap: 1rem 2.5rem }

.lives { display: grid; grid-template-columns: repeat(auto-fill, minmax(16rem, 1fr)); gap: .8rem; margin: 0; padding: 0; list-style: none }
.lives li { display: grid; margin: 0 }
.lives button {
  display: flex;
  justify-content: start;
  align-items: center;
  gap: .8rem;
  padding: .7rem .9rem;
  border: 1px solid var(--border);
  border-radius: var(--radius);
  background: var(--card);
  font: 1.05rem / 1.25 var(--font-heading);
  text-align: start;
  white-space: normal;
}
.lives button:hover { border-color: var(--primary) }

.handed-down h3 { margin: 0 0 .4rem; font-size: 1.2rem }
.handed-down ul { margin: 0; padding: 0; font: 1.05rem / 1.4 var(--font-heading); list-style: none }
