.bill { display: grid; gap: .6rem; margin: 0; font-variant-numeric: tabular-nums }
.bill > div { display: flex; justify-content: space-between; gap: 1.5rem }
dt, dd { margin: 0; color: inherit; font: inherit }
dt { overflow-wrap: anywhere }
dd { white-space: nowrap }
dt small { display: block }
.total { padding-block-start: .6rem; border-block-start: 1px solid var(--border); font-size: 1.2rem; font-weight: 650 }
.given { text-align: end; font-variant-numeric: tabular-nums }
