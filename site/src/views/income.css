.awaited { outline: none }
h3 { margin: 0 0 0.25rem; font: 600 0.9375rem var(--font-sans) }
li { flex-wrap: wrap }
li > div { flex: 1 1 16rem }
small { white-space: normal }
small.warning { color: var(--warning) }
