.month-grid { --row-background: var(--paper); margin: 0; padding: 0; border: 1px solid var(--border); border-radius: 0.5rem; font-size: 0.8125rem }
.month-grid :global(table) { width: 100%; min-width: 72rem; margin: 0; font-size: inherit }
.month-grid :global(:is(td, th)) { height: 2rem; padding: 0 0.5rem; text-overflow: ellipsis; background-color: var(--row-background) }
/* The months share whatever room is spare. */
.month-grid :global(:is(col + col, th + th)) { width: auto !important }
.month-grid :global(td + td) { border-left: 1px solid var(--border) }
.month-grid :global(td input) { height: 1.75rem; min-height: 0; padding: 0; text-align: right }

/* A phone zooms in on a field whose text is small, so there it keeps its usual size. */
@media (pointer: fine) {
  .month-grid :global(td input) { font-size: inherit }
}

.month-grid :global(tr:has(.heading)) { --row-background: var(--desk); font-weight: 600 }
.month-grid :global(td.this-month) { background-image: linear-gradient(var(--now), var(--now)) }
.month-grid :global(th.this-month) { color: var(--foreground); font-weight: 700 }
.month-grid :global(td:has(.unused)) { background-color: color-mix(in srgb, var(--desk) 55%, var(--paper)); border-left-color: transparent }

@media (max-width: 40rem) {
  .month-grid :global(:is(col, th):first-child) { width: 7.25rem !important }
}
