fieldset { display: grid; grid-template-columns: repeat(auto-fill, minmax(17rem, 1fr)); align-items: start; gap: 0.9rem 1.5rem }
legend { width: 100%; margin-bottom: 0.9rem; padding-bottom: 0.4rem; border-bottom: 1px solid var(--border); font: 600 1.25rem var(--font-heading) }
.whole { grid-column: 1 / -1; margin: 0 }
input, select { min-width: 0; max-width: none }

.leave-rule { display: grid; grid-template-columns: 5rem 3fr 2fr; align-items: center; gap: 0.5rem }
.milestone-rule { display: grid; grid-template-columns: 3fr 2fr 2fr auto; align-items: center; gap: 0.5rem }

@media (width < 36rem) {
  .leave-rule { grid-template-columns: 3fr 2fr }
  .milestone-rule { grid-template-columns: 1fr 1fr auto }
  .leave-rule > :first-child, .milestone-rule > :first-child { grid-column: 1 / -1 }
}
