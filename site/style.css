@import "stet/look";

@palette { color: #1c5d68; gray: warm }

:root {
  --font-heading: "Iowan Old Style", "Palatino Linotype", Palatino, Georgia, "Liberation Serif", serif;
  --radius: 0.5rem;

  /* Each kind of service has one color, wherever it appears. */
  --eligibility: light-dark(#16707e, #5cc3d1);
  --benefit: light-dark(#a15c07, #f0b253);
  --benefit-fill: light-dark(#dd9a2b, #d99a35);
  --alarm: light-dark(#b4342a, #f58a7f);

  --work: light-dark(#4b5a68, #9aabbb);
  --transfer: light-dark(#6b5aa6, #b1a3e6);
  --leave: light-dark(#f3d5e2, #5b3044);
  --leave-shade: light-dark(#e3aac3, #854563);
  --leave-text: light-dark(#5c1435, #ffe3ef);
  --leave-stripes: repeating-linear-gradient(135deg, var(--leave) 0 4px, var(--leave-shade) 4px 8px);
}

.eligibility { --tone: var(--eligibility); --fill: var(--eligibility) }
.benefit { --tone: var(--benefit); --fill: var(--benefit-fill) }

h1 { font-size: 2rem; font-weight: 600 }
h2 { font-family: var(--font-heading); font-size: 1.4rem; font-weight: 600 }

main.flow > :is(.stats, .alert) { max-width: none; margin-bottom: 1.75rem }

.brand { font-family: var(--font-heading); font-size: 1.15rem; white-space: nowrap }

.tools { flex-wrap: nowrap; --gap: 0.25rem }
.counted-to { display: flex; align-items: center; gap: 0.5rem; white-space: nowrap }
.counted-to span { color: var(--muted-foreground); font-weight: 400 }
.counted-to input { width: auto }
.counted-to.is-moved input { border-color: var(--benefit); box-shadow: 0 0 0 1px var(--benefit) }

.amount { color: var(--tone, inherit); font-weight: 600; font-variant-numeric: tabular-nums; white-space: nowrap }

.person { display: flex; align-items: center; gap: 0.75rem }
.person > div, .two-lines { display: grid; line-height: 1.35 }
.person small, .two-lines small { color: var(--muted-foreground); font-weight: 400 }

.person.large { gap: 1rem; margin-right: auto }
.person.large .avatar { width: 3.5rem; height: 3.5rem; font-size: 1.2rem }
.person.large .row { --gap: 0.25rem 1rem }

.figures { display: grid; grid-template-columns: repeat(auto-fit, minmax(13rem, 1fr)); gap: 1rem }
.figure {
  display: grid;
  align-content: start;
  gap: 0.15rem;
  padding: 1rem 1.25rem;
  border: 1px solid var(--border);
  border-top: 3px solid var(--fill, var(--input));
  border-radius: var(--radius);
  background: var(--card);
}
.figure dt { color: var(--foreground); font-weight: 600 }
.figure dd { margin: 0 }
.figure .amount { font: 600 2.3rem/1.2 var(--font-heading); font-variant-numeric: lining-nums }

.stretches td { vertical-align: top; padding-block: 0.6rem }
.dates { white-space: nowrap }
.why strong { font-weight: 600 }
.earned.is-nothing .amount { color: var(--muted-foreground); font-weight: 400 }
.amount.is-forfeited { color: var(--muted-foreground); text-decoration: line-through var(--alarm) 1px }

.row-buttons { display: flex; justify-content: end; gap: 0.15rem }

.findings { display: grid; gap: 0.5rem; padding: 0; list-style: none }
.findings li { display: flex; flex-wrap: wrap; align-items: center; gap: 0.25rem 1rem; margin: 0; padding: 0.6rem 1.25rem; border: 1px solid var(--border); border-radius: var(--radius) }
.findings li.is-open { border-color: var(--benefit-fill); background: var(--card) }
.findings .finding { flex: 1 1 14rem }
.finding q { margin-top: 0.15rem; font-style: italic; overflow-wrap: anywhere }
.evidence { display: grid; gap: 0.6rem }
div.evidence { padding-left: 0.9rem; border-left: 2px solid var(--border) }

.form-dialog { width: min(36rem, 100vw - 2rem) }
.form-dialog form { max-width: none }
.form-dialog p { margin: 0 }
.pair { display: grid; grid-template-columns: repeat(auto-fit, minmax(11rem, 1fr)); align-items: start; gap: 1rem }

.effect { display: grid; grid-template-columns: 1fr 1fr; gap: 1rem; padding: 0.6rem 0.9rem; border-radius: var(--radius); background: var(--muted) }
.changed small { color: var(--muted-foreground); white-space: nowrap }

@media screen { .print-only { display: none } }
@media print { .screen-only, .tools, .row-buttons { display: none } }

/* A form for rules has what would change beside it. */
.rules { display: grid; grid-template-columns: minmax(0, 1fr) 21rem; align-items: start; gap: 2.5rem; max-width: none }
.rules .groups { display: grid; gap: 2rem }
.rules .fund input { min-width: 0; max-width: none }
.rules aside { position: sticky; top: 5rem }
.form-dialog.roomy { width: min(68rem, 100vw - 2rem); max-width: none }
.form-dialog .rules aside { top: 0 }
.form-dialog .groups > h2 { margin-bottom: -1rem }

@media (width < 60rem) {
  .rules { grid-template-columns: 100% }
  .rules aside { position: static }
}

.impact { display: grid; gap: 0.75rem; max-height: 50vh; margin: 0; padding: 0; overflow: auto; list-style: none }
.impact:empty { display: none }
.impact li { margin: 0 }
.impact li > div { display: flex; justify-content: space-between; gap: 0.5rem }
.impact li > .move { flex-wrap: wrap; row-gap: 0 }
.move > :last-child { margin-left: auto; text-align: end }

.sample-notice { display: flex; flex-wrap: wrap; align-items: center; gap: 0.5rem 1rem }
.sample-notice span { flex: 1 1 18rem }
.drop-zone.empty { padding-block: 1.5rem }
.preview ul { margin: 0.25rem 0 0; max-height: 16rem; overflow-y: auto }

/* The top bar gives up its words before it runs out of room. */
@media (width < 72rem) {
  .brand span, .counted-to span { position: absolute; width: 1px; overflow: hidden; clip-path: inset(50%) }
}

@media (width < 62rem) {
  .tools .wide-only { display: none }
}

@media (40rem <= width < 62rem) {
  .shell > header nav svg { display: none }
  .stats { grid-template-columns: repeat(4, 1fr) }

  /* The figures matter more than the drawing, so its column goes before any of them is cut off. */
  .members:has(td:nth-child(3) .strip) :is(th, td):nth-child(3) { display: none }
}

@media screen and (width < 40rem) {
  h1 { font-size: 1.6rem }
  .figures { grid-template-columns: 1fr 1fr; gap: 0.6rem }
  .figure { padding: 0.75rem }
  .figure.next { grid-column: 1 / -1 }
  .figure .amount { font-size: 1.55rem }
  .stretches td { padding-block: 0.15rem }
  .stretches td.wrap { flex-basis: 100% }
}
