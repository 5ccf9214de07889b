.name { display: block; max-width: 100%; overflow: hidden; font: inherit; text-overflow: ellipsis; white-space: nowrap }
.name:hover { text-decoration: underline }

.amount { display: block; min-height: 1.875rem; overflow: hidden; line-height: 1.875rem; text-overflow: ellipsis; font-variant-numeric: tabular-nums }
.forecast { color: var(--muted-foreground); font-style: italic }

i { font-size: 0.6875rem; font-style: normal }
[data-mark="arrived"] { color: var(--muted-foreground) }
[data-mark="arrived"] i { color: var(--success) }
[data-mark="typed"] { color: var(--primary-text); font-weight: 600 }
[data-mark="late"], [data-mark="short"] { color: var(--warning); font-weight: 600 }
[data-mark="over"], [data-mark="raided"] { color: var(--limit); font-weight: 600 }

.key { display: flex; flex-wrap: wrap; justify-content: end; gap: 0.25rem 1.25rem; margin: 0 0 0.375rem; min-height: 1.125rem; font-size: 0.75rem }
.key span { font-weight: 400 }
