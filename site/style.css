@import "stet/look";

/* The build works out the page's colors from this one, which is the blue of a workshop's tools. */
@palette { color: #1d5fa8; gray: warm }

:root { --radius: 10px }

.brand svg { color: var(--primary-text) }
.me { display: flex; align-items: center; gap: .5rem; color: inherit; text-decoration: none; line-height: 1.15 }
.me small { display: block; color: var(--muted-foreground) }
.columns.top { align-items: start }
.short { max-width: 28rem }

.tag { color: var(--muted-foreground); font-weight: 500; font-variant-numeric: tabular-nums; white-space: nowrap }
.facts { display: flex; flex-wrap: wrap; gap: .15rem 1.25rem }
.phone { display: inline-flex; align-items: center; gap: .35em; white-space: nowrap }
.request { white-space: pre-line; overflow-wrap: anywhere }
.pair { display: grid; grid-template-columns: repeat(auto-fit, minmax(11rem, 1fr)); gap: 1rem; align-items: start }
.check-in { width: 100%; max-width: 38rem; margin-inline: auto }

.sign-in { width: 100%; max-width: 24rem; margin-inline: auto }
.sign-in hgroup svg { width: 2.5rem; height: 2.5rem; color: var(--primary-text) }
.signed-out { visibility: hidden }
.sign-in-again { width: 26rem; border: 0; background: none; box-shadow: none }
.sign-in-again[open] { display: grid; gap: 1rem }
.sign-in-again > .row { order: -1 }
.sign-in-again::backdrop { background: var(--background) }
fieldset[name=code] { display: contents }
