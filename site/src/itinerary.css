.itinerary { list-style: none; margin: 0; padding: 0; display: grid }
.itinerary > li { position: relative; display: grid; grid-template-columns: 2.25rem 1fr auto; gap: .875rem; align-items: center; margin: 0; padding-block: .55rem; break-inside: avoid }

/* The river runs behind the markers, from the first to the last. */
.itinerary > li::before { content: ""; position: absolute; inset-block: 0; inset-inline-start: calc(1.125rem - 2px); width: 4px; background: color-mix(in oklab, var(--chart-1) 35%, transparent) }
.itinerary > li:first-child::before { top: 50% }
.itinerary > li:last-child::before { bottom: 50% }

.marker { position: relative; display: grid; place-items: center; width: 2.25rem; height: 2.25rem; border: 2px solid var(--chart-1); border-radius: 50%; background: var(--card); color: var(--primary-text) }
.marker.landing { border-color: var(--primary); background: var(--primary); color: var(--primary-foreground) }
.place { display: grid; justify-items: start; min-width: 0; line-height: 1.35; overflow-wrap: anywhere }
.name { display: flex; flex-wrap: wrap; align-items: center; gap: 0 .6rem }
.place strong { font-size: 1.05rem }
.place small { color: var(--muted-foreground) }

.float { display: grid; gap: .3rem; width: clamp(4rem, 14vw, 7rem); text-align: end; font-variant-numeric: tabular-nums }
.float.longest { font-weight: 650 }
.gauge { height: 6px; border-radius: 3px; background: var(--accent); overflow: hidden; print-color-adjust: exact }
.gauge > span { display: block; height: 100%; border-radius: 3px; background: var(--chart-1) }
.longest .gauge > span { background: var(--warning-mark) }
