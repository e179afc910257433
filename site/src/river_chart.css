.chart { overflow: auto; border: 1px solid var(--border); border-radius: var(--radius); background: var(--card); isolation: isolate; print-color-adjust: exact }
.sheet { --labels: 10.5rem; display: grid; grid-template-columns: var(--labels) 1fr; min-width: calc(var(--labels) + var(--days) * 1.5rem); font-size: .8rem }
@media screen { .chart { max-height: calc(100dvh - var(--look-bars) - 2rem) } }
@media (max-width: 40rem) { .sheet { --labels: 9rem; min-width: calc(var(--labels) + var(--days) * 2.25rem); font-size: .75rem } }

/* The dates and the places stay in view while the chart scrolls. */
.corner, .dates, .places { position: sticky; z-index: 1; background: var(--card) }
.corner { top: 0; left: 0; z-index: 2; padding: .4rem .6rem; border-bottom: 1px solid var(--border); align-content: end; text-align: end; color: var(--muted-foreground) }
.dates { top: 0; border-bottom: 1px solid var(--border) }
.dates, .plot { display: grid; grid-template-columns: repeat(var(--days), minmax(0, 1fr)) }
.dates > div { display: grid; justify-items: center; padding-block: .35rem; line-height: 1.25 }
.dates small { color: var(--muted-foreground); font-size: .7rem }
.dates b { color: var(--foreground) }
.dates span { font-weight: 600 }
.dates .today { background: var(--selected); color: var(--primary-text) }

.places { left: 0; border-right: 3px solid color-mix(in oklab, var(--chart-1) 45%, transparent) }
.places > div { position: absolute; inset-inline: .6rem .45rem; translate: 0 -50%; display: flex; justify-content: space-between; align-items: baseline; gap: .4rem }
.places span { overflow: hidden; text-overflow: ellipsis; white-space: nowrap }
.places small { color: var(--muted-foreground); font-variant-numeric: tabular-nums }
.places .landing { color: var(--primary-text); font-weight: 650 }

.plot { position: relative; overflow: hidden }
.day + .day { border-left: 1px solid color-mix(in oklab, var(--border) 70%, transparent) }
.day.weekend { background: var(--muted) }
.day.today { background: color-mix(in oklab, var(--selected) 70%, transparent) }
.rule { position: absolute; inset-inline: 0; border-top: 1px dotted var(--border) }

.trip { position: absolute; inset: 0; pointer-events: none; text-decoration: none; transition: opacity .15s }
.trip.faded { opacity: .2 }
.trip:focus-visible { outline: 0 }
.trip:focus-visible .night { outline: 2px solid var(--foreground) }
.trip svg { width: 100%; height: 100% }
polyline { fill: none; stroke: var(--series); stroke-width: 2.5; stroke-linejoin: round; stroke-linecap: round; vector-effect: non-scaling-stroke; pointer-events: stroke }
.night { position: absolute; height: 18px; translate: 0 -50%; display: grid; place-content: center; border-radius: 9px; background: var(--series-fill); color: var(--card); font-size: .7rem; font-weight: 700; pointer-events: auto }
.gray .trip:not(.offer) { --series: var(--border); --series-fill: color-mix(in oklab, var(--input) 60%, var(--card)) }
.offer polyline { stroke-width: 3.5 }

/* A closure is taller than a night's mark, so it still shows behind a trip that has the camp. */
.closure { position: absolute; height: 24px; translate: 0 -50%; border-radius: 3px; background: repeating-linear-gradient(135deg, var(--warning-mark) 0 1.5px, var(--warning-soft) 1.5px 5px) }
