.entries { outline: none }
select { width: auto; max-width: 100% }
.entry-table { --row-background: var(--paper); margin: 0; font-size: 0.875rem }
.buttons { display: inline-flex; width: max-content; gap: 0.125rem }
.total { margin: 0; text-align: end; color: var(--muted-foreground) }
.total strong { margin-inline-start: 0.5rem; color: var(--foreground); font-variant-numeric: tabular-nums }
.badge { margin-inline: 0 0.125rem }
.entry-table :global(td.wrap) { overflow-wrap: anywhere }
