.rack { display: grid; grid-template-columns: 11rem minmax(0, 1fr) 11rem; align-items: start; gap: 0.875rem }

.fixed-rank p { margin: 0.75rem 0.25rem 0; color: var(--muted-foreground); font-size: 0.8125rem; text-align: center }

.ranked {
  display: grid;
  grid-template-columns: repeat(auto-fill, minmax(10rem, 1fr));
  gap: 0.875rem;
  align-content: start;
  align-self: stretch;
  margin: 0;
  padding: 0 0.875rem;
  border-inline: 1px dashed var(--border);
}
.ranked > :global(li) { position: relative; display: flex; align-items: stretch; margin: 0; padding: 0; border: 0; background: none }
.ranked > :global(li > button) { position: absolute; z-index: 1; top: 1.25rem; left: 0.125rem }

.raids { display: flex; flex-wrap: wrap; justify-content: center; gap: 0.375rem; margin: 1rem 0 0; padding: 0; list-style: none }
.raids li { display: flex; align-items: center; gap: 0.375rem; margin: 0; padding: 0.25rem 0.75rem; border-radius: 1rem; background: var(--limit-soft); color: var(--limit); font-size: 0.8125rem }

@media (max-width: 48rem) {
  .rack { grid-template-columns: minmax(0, 1fr) }
  .fixed-rank { display: grid; grid-template-columns: 1fr 1fr; align-items: center; gap: 0.875rem }
  .fixed-rank p { margin: 0 }
  .ranked { grid-template-columns: repeat(auto-fill, minmax(9rem, 1fr)); padding: 0; border: 0 }
}
