.job-fields { display: grid; grid-template-columns: minmax(0, 2fr) minmax(0, 1fr); gap: 1rem; align-items: start }
.job-fields > :global(:last-child) { grid-column: 1 / -1 }
@media (width < 34rem) { .job-fields { grid-template-columns: minmax(0, 1fr) } }

.jobs-heading { font-size: 1rem }
.jobs-heading small { margin-inline-start: .35rem; font-size: .85rem; font-weight: 400 }
.job-row {
  display: grid; grid-template-columns: minmax(0, 1fr) auto; gap: .5rem; align-items: start;
  padding: .8rem; border: 1px solid var(--border); border-radius: var(--radius);
}

.booked-totals { display: grid; gap: .35rem; margin: 0; font-variant-numeric: tabular-nums }
.booked-totals > div { display: flex; justify-content: space-between; gap: 1rem }
dt, dd { margin: 0; color: inherit; font: inherit }
.total { padding-block-start: .45rem; border-block-start: 1px solid var(--border); font-size: 1.1rem; font-weight: 650 }
