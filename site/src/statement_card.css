.statement { display: grid; gap: 1.5rem; align-items: start }
@media (min-width: 44rem) { .statement { grid-template-columns: 17rem 1fr } }

.figure { font-size: 3rem; color: var(--primary-text) }
.days-lost { font-size: 1rem }
.stack { --gap: 0.625rem }
p { margin: 0 }
.status { white-space: normal }

.amounts { display: block; margin: 0 }
.amounts:empty { display: none }
.amounts > div { display: flex; justify-content: space-between; gap: 1rem; padding-block: 0.375rem; border-block-start: 1px solid var(--border) }
.amounts dd { margin: 0; white-space: nowrap; font-variant-numeric: tabular-nums }
.due > * { font-weight: 600; color: var(--foreground) }

.months { display: grid; grid-template-columns: repeat(auto-fill, minmax(14rem, 1fr)); gap: 1.25rem }
h3 { margin-block-end: 0.5rem }
.month { display: grid; grid-template-columns: repeat(7, minmax(0, 1fr)); gap: 2px; text-align: center; color: var(--muted-foreground) }
.month small { font-size: 0.6875rem }
.month span, mark { padding: 0.25rem 0; border-radius: 0.375rem; font-variant-numeric: tabular-nums }
mark { background: var(--destructive-fill); color: var(--destructive-foreground); font-weight: 600; print-color-adjust: exact }
mark.to-come { background: var(--destructive-soft); color: var(--destructive); box-shadow: inset 0 0 0 1px var(--closed) }
