.sets { display: grid; gap: 0.5rem; max-width: none; margin: 0 0 2.25rem; padding: 0; list-style: none }
.sets li { display: flex; align-items: start; gap: 1rem; margin: 0; padding: 0.6rem 1.25rem; border: 1px solid var(--border); border-radius: var(--radius) }
.set { display: grid; flex: 1; gap: 0.15rem }
