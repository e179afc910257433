.controls input { width: auto }
.board { display: grid; grid-template-columns: minmax(0, 1fr) 15rem; gap: 1rem; align-items: start }
@media (max-width: 60rem) { .board { grid-template-columns: minmax(0, 1fr) } }

.legend { list-style: none; margin: 0; padding: 0; display: grid; gap: 2px }
.legend li { margin: 0 }
.legend a { display: grid; grid-template-columns: auto 1fr; column-gap: .6rem; padding: .4rem .5rem; border-radius: var(--radius); color: inherit; text-decoration: none; line-height: 1.35; overflow-wrap: anywhere }
.legend a.highlighted { background: var(--accent) }
.legend small { grid-column: 2; color: var(--muted-foreground) }
.tag { width: 1.6rem; height: 18px; margin-top: 1px; display: grid; place-content: center; border-radius: 9px; background: var(--series-fill); color: var(--card); font-size: .7rem; font-weight: 700; print-color-adjust: exact }
aside > p, .next { display: block; margin: .5rem }
.legend small > span { display: inline-block }
.legend .badge { grid-column: 2; justify-self: start }
