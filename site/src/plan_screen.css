.request { display: grid; grid-template-columns: repeat(auto-fit, minmax(8.5rem, 1fr)); gap: 1rem }

.week { display: grid; grid-auto-flow: column; grid-auto-columns: minmax(5.75rem, 1fr); gap: .5rem; padding: 2px; overflow-x: auto }
.week button { display: grid; justify-items: center; gap: 0; padding: .5rem .25rem; border: 1px dashed var(--input); border-radius: var(--radius); color: var(--muted-foreground) }
.week button.fits { border: 1px solid var(--border); background: var(--card) }
.week button.fits strong { color: var(--success) }
.week button:hover { border-color: var(--ring) }
.week button[aria-pressed=true] { border-color: var(--ring); box-shadow: 0 0 0 1px var(--ring); background: var(--selected); color: var(--foreground) }
