.timeline {
  --names: 10.5rem;
  border: 1px solid var(--border);
  border-radius: var(--radius);
  background: var(--card);
}

.legend { display: flex; flex-wrap: wrap; gap: 0.25rem 1rem; padding: 0.9rem 1.25rem 0; color: var(--muted-foreground); font-size: 0.85rem }
.legend .hint { margin-right: auto }
.key::before { content: ""; display: inline-block; width: 1.1rem; height: 0.65rem; margin-right: 0.35rem; border-radius: 2px; background: var(--work) }
.key.is-leave::before { background: var(--leave-stripes) }
.key.is-transfer::before { background: var(--transfer) }
.key.is-forfeited::before { background: repeating-linear-gradient(135deg, var(--eligibility) 0 1.5px, transparent 1.5px 5px) }

.lanes { position: relative; display: grid; gap: 0.6rem; margin: 1.25rem 1.25rem 2.25rem }
.lane { display: grid; grid-template-columns: var(--names) 1fr }
.lane-name { padding-right: 0.75rem; line-height: 1.6rem; overflow: hidden; text-overflow: ellipsis; white-space: nowrap }
.track { position: relative; height: 1.6rem }
.track + .track { margin-top: 2px }

.backdrop { position: absolute; inset: -0.5rem 0 -0.25rem var(--names) }
.year { position: absolute; inset-block: 0; border-left: 1px solid var(--border) }
.year span { position: absolute; top: 100%; translate: -50% 0.2rem; color: var(--muted-foreground); font-size: 0.8rem }
.future { position: absolute; inset-block: 0; right: 0; border-left: 1px dashed var(--input); background: rgb(128 128 128 / 7%) }
.spotlight {
  position: absolute;
  inset-block: 0;
  min-width: 3px;
  border-block: 2px solid var(--foreground);
  background: rgb(128 128 128 / 15%);
}

.bar {
  position: absolute;
  inset-block: 0;
  display: block;
  min-width: 3px;
  cursor: pointer;
  text-align: start;
  container-type: inline-size;
  border-radius: 4px;
  box-shadow: inset -1px 0 var(--card);
  background: var(--work);
  color: var(--card);
  font-size: 0.8rem;
  font-weight: 600;
  line-height: 1.6rem;
}
.bar span { display: block; padding-inline: 0.4rem; overflow: hidden; text-overflow: ellipsis; white-space: nowrap }
.bar.is-open { border-radius: 4px 0 0 4px; mask: linear-gradient(to left, transparent, #000 min(1.25rem, 40%)) }
.bar.is-transfer { background: var(--transfer) }
.bar.is-leave {
  background: var(--leave-stripes);
  color: var(--leave-text);
}
@container (width < 2.4rem) { .bar span { display: none } }
@container (width < 4rem) { .bar.is-leave span { display: none } }

.flags .lane-name { color: var(--alarm) }
.flag { position: absolute; inset-block: 0.5rem; min-width: 0.6rem; border-radius: 0.3rem; background: var(--alarm) }

.credit { margin-top: 0.5rem }
.credit .lane-name { display: grid; align-items: center }
.credit .track { height: 6rem }

.column { position: absolute; inset-block: 0; display: grid; grid-template: 1fr 1fr / 100%; gap: 4px; min-width: 2px; border-radius: 0 }
button.column { align-items: stretch; cursor: pointer }
button.column:hover .level, .bar:hover { filter: brightness(1.15) }
.band { display: flex; align-items: end }
.level { width: 100%; background: var(--fill) }
button.column .level { box-shadow: inset -1px 0 var(--card) }
.column.is-forfeited .level { background: repeating-linear-gradient(135deg, var(--fill) 0 1.5px, transparent 1.5px 5px) }
.column.is-break { background: rgb(220 60 50 / 10%); container-type: inline-size }
.column.is-break::after { content: "Break"; position: absolute; inset: 0; display: grid; place-items: center; color: var(--alarm); font-size: 0.8rem }
@container (width < 2.6rem) { .column.is-break::after { content: none } }

.chosen { display: flex; flex-wrap: wrap; align-items: center; gap: 0.75rem 2rem; min-height: 6.75rem; padding: 0.9rem 1.25rem; border-top: 1px solid var(--border) }
.story { display: grid; flex: 1 1 22rem; gap: 0.1rem }
.story p { margin: 0 }
.gain { min-width: 7rem }
.gain .amount { font-size: 1.15rem }
.steps { display: flex; gap: 0.35rem; margin-left: auto }

.strip { position: relative; width: clamp(9rem, 20vw, 18rem); height: 1.6rem }
.strip .column { gap: 2px; min-width: 0 }

@media (width < 44rem) {
  .timeline { --names: 0px }
  .lane { grid-template-columns: 100% }
  .lane-name { position: relative; font-size: 0.85rem }
  .credit .lane-name { display: flex; gap: 1rem }
  .year:nth-child(even) span { display: none }
  .chosen { column-gap: 1rem }
}

@media print {
  .timeline { break-inside: avoid; print-color-adjust: exact }
  .chosen, .spotlight, .hint { display: none }
}
