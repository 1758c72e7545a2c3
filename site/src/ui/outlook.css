.outlook { display: grid; grid-template-columns: minmax(0, 3fr) minmax(23rem, 2fr); gap: 2.5rem; break-inside: avoid }

.growth { position: relative; min-height: 16rem; margin: 0.75rem 0.5rem 1.75rem 2.5rem }
.growth svg { position: absolute; inset: 0; width: 100%; height: 100%; overflow: visible }
.rule { position: absolute; inset-inline: 0; border-top: 1px solid var(--border) }
.rule span { position: absolute; right: 100%; translate: -0.5rem -50%; color: var(--muted-foreground); font-size: 0.8rem; white-space: nowrap }

polyline { fill: none; stroke: var(--fill); stroke-width: 2.5px; stroke-linejoin: round; vector-effect: non-scaling-stroke }
polyline.ahead { stroke-width: 2px; stroke-dasharray: 5 4 }

/* Where the two lines coincide, the benefit's shows on each side of the other. */
polyline.past.benefit { stroke-width: 4.5px }

.dot { position: absolute; width: 0.8rem; height: 0.8rem; translate: -50% -50%; border: 2px solid var(--fill); border-radius: 50%; background: var(--background); print-color-adjust: exact }
.dot.is-reached { background: var(--fill) }
.dot span { position: absolute; right: 0.9rem; bottom: 0.1rem; padding-inline: 0.2rem; border-radius: 3px; background: var(--background); color: var(--tone); font-size: 0.8rem; font-weight: 600; line-height: 1.2; white-space: nowrap }
.dot.is-early span { inset: 0.3rem auto auto 0.9rem }

.milestones { margin: 0; padding: 0; list-style: none }
.milestones li { display: flex; gap: 0.75rem; margin: 0; padding-block: 0.65rem; border-bottom: 1px solid var(--border) }
.milestones li > :global(svg) { flex: none; margin-top: 0.15rem; color: var(--tone) }
.when { margin-left: auto; text-align: end; align-content: start }

.what-if { display: grid; gap: 0.5rem }
.what-if small { color: var(--muted-foreground) }

@media (width < 56rem) { .outlook { grid-template-columns: 100%; gap: 1rem } }

@media (width < 28rem) {
  .milestones li { display: grid; grid-template-columns: auto 1fr; row-gap: 0.25rem }
  .when { grid-column: 2; margin-left: 0; text-align: start }
}
