.week { display: grid; grid-template-columns: repeat(7, minmax(0, 1fr)); gap: .4rem clamp(.2rem, .8vw, .5rem) }
.week > p { grid-column: 1 / -1; margin: 0 }
.week button { display: grid; justify-items: center; gap: 0; padding: .5rem .1rem; text-align: center; white-space: normal; border: 1px dashed var(--input); border-radius: var(--radius); color: var(--muted-foreground) }
.week button.fits { border: 1px solid var(--border); background: var(--card) }
.week button.fits strong { color: var(--success) }
.week button:hover { border-color: var(--ring) }
.week button[aria-pressed=true] { border-color: var(--ring); box-shadow: 0 0 0 1px var(--ring); background: var(--selected); color: var(--foreground) }
@media (max-width: 40rem) { .week button { font-size: .8rem } .week small { max-width: 3.3em; font-size: .65rem } .week strong { width: min-content } }
