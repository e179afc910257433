@import "stet/look";

/* The build works out the page's colors from this one. `stet doc PAGE-PARTS.look` has the other settings, and the classes. */
@palette { color: #0e6f8a; gray: warm }

:root { --font-heading: "Iowan Old Style", Charter, Georgia, serif; --radius: .6rem }

.sign-in { width: 100%; max-width: 24rem; margin-inline: auto }
.signed-out { visibility: hidden }
.sign-in-again { width: 26rem; border: 0; background: none; box-shadow: none }
.sign-in-again[open] { display: grid; gap: 1rem }
.sign-in-again > .row { order: -1 }
.sign-in-again::backdrop { background: var(--background) }

.account-link { display: flex; align-items: center; gap: .5rem; color: inherit; text-decoration: none }
.field-pair { display: grid; grid-template-columns: 1fr 1fr; gap: 1rem; align-items: start }

/* Each trip on the chart has one of these colors, in an order that keeps like ones apart.
   A fill is a shade on which text can be read. */
.series-1 { --series: var(--chart-1) }
.series-2 { --series: light-dark(#d9660a, #ffa04d) }
.series-3 { --series: light-dark(#7440d0, #b596ff) }
.series-4 { --series: light-dark(#3f8f14, #86d450) }
.series-5 { --series: light-dark(#d62a8a, #ff85c4) }
.series-6 { --series: light-dark(#9c8400, #ead93f) }
.series-7 { --series: light-dark(#2348e0, #6f92ff) }
.series-8 { --series: light-dark(#cc2020, #ff6b63) }
.series-9 { --series: light-dark(#44444c, #d2d2da) }
.series-10 { --series: light-dark(#8a4b22, #c79468) }
[class*="series-"] { --series-fill: color-mix(in oklab, var(--series) 80%, var(--foreground)) }
.halves { display: grid; grid-template-columns: repeat(2, minmax(0, 1fr)); gap: 1rem; align-items: start }
@media (max-width: 60rem) { .halves { grid-template-columns: minmax(0, 1fr) } }
@media print { .screen-only { display: none } }
h1, hgroup, .list, .alert, .reroutes { overflow-wrap: anywhere }

/* The look would cut a row's small line short, but here it has a date, a reason or a name. */
.list small { white-space: normal }

/* These fields say what's allowed. Stet's own message would repeat that, or say "This isn't valid."
   It's only clipped, since Stet moves a message that's hidden to the end of the form. */
.number-field .field-error { position: absolute; width: 1px; height: 1px; overflow: hidden; clip-path: inset(50%) }

/* The form that saves an offer stays at the foot of the window, however long the offer is. */
.save-bar { display: flex; flex-wrap: wrap; align-items: start; gap: .5rem .75rem; padding-block: .75rem; border-top: 1px solid var(--border); background: var(--card) }
.save-bar > div { flex: 1 1 12rem }
.save-bar > div + button { margin-top: 1.6rem }
.save-bar > .form-error { flex-basis: 100% }
@media screen and (min-width: 48.01rem) and (min-height: 30rem) {
  .save-bar { position: sticky; bottom: 0; z-index: 1 }
  .itinerary select { scroll-margin-bottom: 7rem }
}
