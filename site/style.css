@import "stet/look";

/* The build works out the page's colors from this one, which is the blue of a workshop's tools. */
@palette { color: #1d5fa8; gray: warm }

:root {
  --radius: 8px;
  --font-size: 15px;
  --go: light-dark(#23854d, #4cc17d);  /* Work that may go ahead */
  --ask: light-dark(#d98a00, #f2b23e);  /* Work that needs a call */
  --stop: light-dark(#c7362b, #f2776c);  /* A bicycle that's at a standstill */
}

.me { display: flex; align-items: center; gap: .5rem; color: inherit; text-decoration: none; line-height: 1.15 }
.me small { display: block; color: var(--muted-foreground) }
.columns.top { align-items: start }
.people > li { align-items: center; gap: .75rem; padding-inline-end: 2.75rem; position: relative }
.people > li > button { position: absolute; inset-inline-end: 0 }
.plain-page { padding-block: min(12vh, 6rem) }
.short { max-width: 28rem }
.archive { display: block; max-width: none }

.tag { color: var(--muted-foreground); font-weight: 500; font-variant-numeric: tabular-nums; white-space: nowrap }
.facts { display: flex; flex-wrap: wrap; gap: .15rem 1.25rem }
.phone { display: inline-flex; align-items: center; gap: .35em; white-space: nowrap }
.request { white-space: pre-line; overflow-wrap: anywhere }
/* A yes is to exact words, so their spaces have to show. */
.wording { white-space: pre-wrap; overflow-wrap: anywhere }
.pair { display: grid; grid-template-columns: repeat(auto-fit, minmax(11rem, 1fr)); gap: 1rem; align-items: start }
.check-in { width: 100%; max-width: 38rem; margin-inline: auto }

.with-aside { display: grid; grid-template-columns: minmax(0, 1fr) 21rem; gap: 2rem; align-items: start }
.with-aside h2 small { margin-inline-start: .35rem; font-size: .85rem; font-weight: 400 }
@media (width < 58rem) { .with-aside { grid-template-columns: minmax(0, 1fr) } }

/* A repair's edge has the color of its standing, so the point where the limit runs out is plain to see. */
.repairs { display: grid; gap: .5rem; margin: 0; padding: 0; list-style: none }
.repairs > li {
  margin: 0; padding: .7rem .9rem; background: var(--card);
  border: 1px solid var(--border); border-inline-start: 5px solid var(--go); border-radius: var(--radius);
}
.repairs > li:has(.unanswered) { border-inline-start-color: var(--ask) }
.repairs > li:has([data-standing=held], [data-standing=declined]) { border-inline-start-color: var(--input) }
.repair { display: flex; flex: 1; flex-wrap: wrap; align-items: center; gap: .5rem 1rem; min-width: 0 }
.repair .what { display: flex; flex: 1 1 0; flex-wrap: wrap; align-items: center; gap: .2rem .6rem; overflow-wrap: anywhere }
.repair .what p { flex-basis: 100%; margin: 0; font-size: .9rem }
.repair[data-standing=declined] :is(strong, .price) { color: var(--muted-foreground); text-decoration: line-through }
.repair[data-standing=declined] .price:has(.waived) { text-decoration: none }
.repair .verdicts button { font-weight: 600 }
/* What follows the price is as wide in every row, or has a line of its own, so the prices line up. */
.repair .actions { display: flex; justify-content: end; gap: .25rem; min-width: 7.5rem }
.repair .answer { display: flex; justify-content: end; min-width: 13rem }
.repair .reassembly { flex-basis: 100%; text-align: end }
.repair .badge { white-space: normal }
.price { font-weight: 600; font-variant-numeric: tabular-nums; white-space: nowrap }
.waived { color: var(--muted-foreground); font-weight: 400 }

/* It keeps its room, so that the buttons below don't move at a click. */
.overtaken { visibility: hidden }
.repairs:empty { display: none }
.repair .outcome svg { flex: none }
.repair .outcome { display: flex; flex-basis: 100%; align-items: center; gap: .4rem; margin: 0; font-size: .9rem }

.dial { margin-inline-end: .75rem; font-size: 1.5rem; font-weight: 600 }
.call { grid-template-rows: auto 1fr }
.call > fieldset { display: contents }
@media (width >= 58rem) { .call > form { position: sticky; top: 4.5rem; grid-area: 1 / 2 / span 2 } }
.verdict-yes[aria-pressed=true] { background: var(--go); color: var(--background) }
.verdict-no[aria-pressed=true] { background: var(--stop); color: var(--background) }
.verdict-undecided[aria-pressed=true] { background: var(--ask); color: #201500 }

.title-field { display: grid; gap: .375rem }
.suggestion { display: flex; justify-content: space-between; gap: 2rem }
.new-repair .fields { display: grid; grid-template-columns: minmax(0, 2fr) minmax(0, 1fr); gap: 1rem; align-items: start }

@media (width < 34rem) {
  .new-repair .fields { grid-template-columns: minmax(0, 1fr) }
  .repairs > li { padding-inline: .6rem }
  .repair .what { flex-basis: 100% }
  .repair .price { margin-inline-end: auto }
  .repair .answer { min-width: 0 }
  .dial { flex-basis: 100% }
}

@media print {
  .with-aside { display: block }
  .shell > header .row, .history, main > header button { display: none }
}

.sign-in { width: 100%; max-width: 24rem; margin-inline: auto }
.sign-in hgroup svg { width: 2.5rem; height: 2.5rem; color: var(--primary-text) }
.signed-out { visibility: hidden }
.sign-in-again { width: 26rem; border: 0; background: none; box-shadow: none }
.sign-in-again[open] { display: grid; gap: 1rem }
.sign-in-again > .row { order: -1 }
.sign-in-again::backdrop { background: var(--background) }
