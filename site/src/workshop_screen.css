.board { display: grid; grid-template-columns: repeat(auto-fit, minmax(14rem, 1fr)); gap: 1.25rem 1rem; align-items: start }
.column { display: grid; gap: .6rem }
.column h2 { padding-block-end: .5rem; border-block-end: 3px solid var(--edge); font-size: 1rem }
.stage-to_inspect { --edge: var(--input) }
.stage-workable { --edge: var(--go) }
.stage-stalled { --edge: var(--stop) }
.stage-ready { --edge: var(--primary) }

.bicycle {
  display: grid; gap: .25rem; padding: .8rem .9rem; color: inherit; text-decoration: none; overflow-wrap: anywhere;
  background: var(--card); border: 1px solid var(--border); border-radius: var(--radius);
}
.bicycle:hover { border-color: var(--primary) }
.title { display: flex; justify-content: space-between; gap: .5rem }
.bicycle :global(time) { white-space: nowrap }
p { margin: 0; font-size: .9rem }
small + p { margin-block-start: .35rem }
.job { display: flex; gap: .45rem }
.job :global(svg) { flex: none; margin-block-start: .2em }
.job.started { color: var(--primary-text); font-weight: 500 }
.wish { display: -webkit-box; -webkit-box-orient: vertical; -webkit-line-clamp: 3; overflow: hidden }
