.alerts { display: grid; gap: 0.25rem; margin: 0; padding: 0.75rem 1.75rem; border: 1px solid var(--warning-mark); border-radius: 0.875rem; background: var(--warning-soft); list-style: none }
li { display: flex; gap: 0.5rem; margin: 0 }
li :global(svg) { flex: none; margin-top: 0.2em; color: var(--warning) }
.grave, .grave :global(svg) { color: var(--destructive); font-weight: 600 }

/* It stays in view, since she may be far down the page when a save fails. */
.unsaved { position: sticky; z-index: 10; top: 0; margin: 0; padding: 0.5rem 1rem; border-radius: 0 0 0.625rem 0.625rem; background: var(--destructive-fill); color: var(--destructive-foreground); font-size: 0.875rem; text-align: center }
.unsaved button { color: inherit; font: inherit; font-weight: 700; text-decoration: underline }

@media (max-width: 60rem) {
  .alerts { padding-inline: 1rem }
}
