@import "stet/look";

@palette { color: #1c5d68; gray: warm }

:root {
  --font-heading: "Iowan Old Style", "Palatino Linotype", Palatino, Georgia, "Liberation Serif", serif;
  --radius: 0.5rem;

  /* Each kind of service has one color, wherever it appears. */
  --eligibility: light-dark(#16707e, #5cc3d1);
  --benefit: light-dark(#a15c07, #f0b253);
  --benefit-fill: light-dark(#dd9a2b, #d99a35);
  --alarm: light-dark(#b4342a, #f58a7f);
}

.eligibility { --tone: var(--eligibility); --fill: var(--eligibility) }
.benefit { --tone: var(--benefit); --fill: var(--benefit-fill) }

h1 { font-size: 2rem; font-weight: 600 }
h2 { font-size: 1.35rem; font-weight: 600 }

main.flow { --gap: 1.75rem }

.brand { font-family: var(--font-heading); font-size: 1.15rem; white-space: nowrap }

.tools { flex-wrap: nowrap; --gap: 0.25rem }
.counted-to { display: flex; align-items: center; gap: 0.5rem; white-space: nowrap }
.counted-to span { color: var(--muted-foreground); font-weight: 400 }
.counted-to input { width: auto }
.counted-to.is-moved input { border-color: var(--benefit); box-shadow: 0 0 0 1px var(--benefit) }

.amount { color: var(--tone, inherit); font-weight: 600; font-variant-numeric: tabular-nums; white-space: nowrap }

.person { display: flex; align-items: center; gap: 0.75rem }
.person > div, .two-lines { display: grid; line-height: 1.35 }
.person small, .two-lines small { color: var(--muted-foreground); font-weight: 400 }
