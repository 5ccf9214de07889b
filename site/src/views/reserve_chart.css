figure { display: flex; flex: 1; flex-direction: column; margin: 0 }

figcaption { display: flex; flex-wrap: wrap; justify-content: end; gap: 0.25rem 1.125rem; margin: 0; color: var(--muted-foreground); font-size: 0.75rem }
figcaption span { display: flex; align-items: center; gap: 0.375rem }
i { width: 0.875rem; height: 0.625rem }
.pay-key { height: 0; border-top: 2px solid var(--foreground) }
.reserve-key { height: 0; border-top: 3px solid var(--reserve) }
.cushion-key { height: 0; border-top: 2px dashed var(--limit) }

.plot { position: relative; flex: 1; min-height: 13rem; margin: 2rem 0 1.75rem 2.75rem }

.grid-line { position: absolute; inset-inline: 0; border-top: 1px solid var(--border) }
.grid-line.zero { border-color: var(--input) }
.grid-line span { position: absolute; right: 100%; padding-right: 0.5rem; translate: 0 -50%; color: var(--muted-foreground); font-size: 0.75rem; white-space: nowrap }

ol { position: absolute; inset: 0; display: flex; margin: 0; padding: 0; list-style: none }
li { position: relative; flex: 1; margin: 0; font-size: 0.75rem; color: var(--muted-foreground) }
li:hover, li.now { background: color-mix(in srgb, var(--foreground) 5%, transparent) }
li.now { color: var(--foreground); font-weight: 600 }
li.limiting { background: color-mix(in srgb, var(--limit) 11%, transparent); color: var(--limit); font-weight: 600 }
li b, .month { position: absolute; left: 50%; translate: -50% }
li b { bottom: calc(100% + 0.125rem) }
.month { top: calc(100% + 0.375rem) }

li .received, li .expected { position: absolute; inset-inline: 24% }
.received { background: var(--income) }
.expected {
  background: repeating-linear-gradient(135deg, var(--income) 0 1.5px, transparent 1.5px 5px);
  box-shadow: inset 0 0 0 1px var(--income);
}

.dot { position: absolute; z-index: 1; left: 50%; width: 0.5rem; height: 0.5rem; translate: -50% -50%; border-radius: 50%; background: var(--reserve); box-shadow: 0 0 0 2px var(--paper) }
.dot.low { background: var(--destructive) }
.limiting .dot { width: 0.75rem; height: 0.75rem; background: var(--limit) }

svg { position: absolute; inset: 0; width: 100%; height: 100%; overflow: visible; pointer-events: none }
polyline, line { fill: none; stroke-linejoin: round; vector-effect: non-scaling-stroke }
.reserve-area { fill: var(--reserve); opacity: 0.1 }
.reserve-line { stroke: var(--reserve); stroke-width: 2.5 }
.pay-line { stroke: var(--foreground); stroke-width: 2 }
.cushion { stroke: var(--limit); stroke-width: 1.5; stroke-dasharray: 5 4 }

/* On a phone, there's only room for each month's initial. */
@media (max-width: 40rem) {
  figcaption { justify-content: start }
  .month { font-size: 0 }
  .month::first-letter { font-size: 0.75rem }
  li b { font-size: 0.625rem }
}
