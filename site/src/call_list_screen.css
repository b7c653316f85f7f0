h2 { margin-block-end: .75rem }
h2 small { margin-inline-start: .35rem; font-size: .85rem; font-weight: 400 }
.stalled { --edge: var(--stop) }
.working { --edge: var(--ask) }

.callbacks { display: grid; gap: .6rem; margin: 0; padding: 0; list-style: none }
.callback {
  display: grid; grid-template-columns: minmax(0, 5fr) minmax(0, 5fr) minmax(0, 4fr) auto; gap: .75rem 2.25rem; align-items: start;
  margin: 0; padding: 1rem 1.1rem; background: var(--card); overflow-wrap: anywhere;
  border: 1px solid var(--border); border-inline-start: 5px solid var(--edge); border-radius: var(--radius);
}
.callback :is(h3, p, dl, dt, dd) { margin: 0 }
.who, .state, .questions { display: grid; gap: .2rem }
.who h3 { font-size: 1.1rem }
.who p a { color: inherit; text-decoration: none }
.who p a:hover { text-decoration: underline }
.state { font-size: .9rem }
.attempt { font-weight: 600 }

.questions > div { display: flex; justify-content: space-between; gap: 1rem }
.questions :is(dt, dd) { color: inherit; font: inherit; font-variant-numeric: tabular-nums }
.questions dd { white-space: nowrap }
.questions .sum { padding-block-start: .2rem; border-block-start: 1px solid var(--border); font-weight: 600 }

@media (width < 52rem) { .callback { grid-template-columns: minmax(0, 1fr) } }
