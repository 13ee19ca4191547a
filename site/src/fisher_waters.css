/* On a phone the verdict comes first. On a wide screen the diagram goes down the side. */
.waters { display: grid; gap: 1.25rem 1.5rem; align-items: start }

@media (min-width: 52rem) {
  .waters { grid-template: auto 1fr / minmax(0, 5fr) minmax(0, 4fr) }
  figure { grid-area: 1 / 1 / span 2 }
}

figure { display: grid; gap: 0.5rem; margin: 0 }

[data-outlook] { background: var(--muted); color: var(--muted-foreground) }
[data-outlook=all_open] { background: var(--selected); color: var(--primary-text) }
[data-outlook=partly_closed] { background: var(--warning-soft); color: var(--warning) }
[data-outlook=lost] { background: var(--destructive-soft); color: var(--destructive) }

.verdict-card { display: flex; gap: 0.875rem; padding: 1.125rem; border-radius: calc(var(--radius) * 1.5) }
.verdict-card > :global(svg) { flex: none; width: 2rem; height: 2rem }
.verdict-card > div { display: grid; gap: 0.25rem }
.verdict-card p { margin: 0 }
.verdict-card p:not(.verdict) { color: var(--foreground); font-size: 1rem }

.fortnight { display: grid; grid-template-columns: repeat(7, minmax(0, 1fr)); gap: 0.25rem }
.fortnight button { display: grid; justify-content: center; justify-items: center; gap: 0.125rem; padding: 0.375rem 0; border-radius: var(--radius) }
.fortnight button:first-child, .fortnight button:hover { box-shadow: inset 0 0 0 2px }
.fortnight small { color: inherit }
.fortnight strong { font-size: 1.0625rem }

.legend { --gap: 1rem; justify-content: center }
[data-key]::before { content: ""; display: inline-block; width: 1.25rem; height: 0.5rem; margin-inline-end: 0.375rem; border-radius: 1rem }
[data-key=open]::before { background: var(--river) }
[data-key=closed]::before { background: var(--closed) }
[data-key=faint]::before { background: var(--far-water) }
