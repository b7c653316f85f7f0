.spending { display: grid; gap: .9rem; font-variant-numeric: tabular-nums }
.limit p, dl > div { display: flex; justify-content: space-between; gap: 1rem; margin: 0 }
.track { height: .6rem; margin-block-start: .45rem; border-radius: 1rem; background: var(--border); overflow: hidden }
.track > div { height: 100%; background: var(--go); transition: width .25s }
dl { display: grid; gap: .35rem; margin: 0 }
dt, dd { margin: 0; color: inherit; font: inherit }
.total { padding-block-start: .45rem; border-block-start: 1px solid var(--border); font-size: 1.1rem; font-weight: 650 }
