.planner { display: grid; grid-template-columns: 20rem minmax(0, 1fr); gap: 1rem 2.5rem }

.trial {
  grid-column: 1 / -1;
  display: grid;
  grid-template-columns: 20rem minmax(0, 1fr) auto;
  align-items: center;
  gap: 0.75rem 2.5rem;
  padding-top: 1rem;
  border-top: 1px solid var(--border);
}
label { gap: 0.125rem; font-weight: 400 }
strong { font-variant-numeric: tabular-nums }
input { width: 100% }

.verdict { margin: 0; font-weight: 500 }
.verdict small { display: block; color: var(--muted-foreground); font-weight: 400 }
.choices { display: flex; flex-wrap: wrap; gap: 0.5rem }

@media (max-width: 60rem) {
  .planner, .trial { grid-template-columns: minmax(0, 1fr) }
}
