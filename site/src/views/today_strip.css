.today {
  display: grid;
  grid-template-columns: 20rem 1fr;
  align-items: center;
  gap: 1rem 2.5rem;
  padding: 0 1.75rem;
}

dl, dd { margin: 0 }
dt { color: var(--muted-foreground); font-size: 0.8125rem; font-weight: 400 }
dd { font-variant-numeric: tabular-nums; font-weight: 600 }

.available { display: block }
.available dd { font: 600 2rem / 1.15 var(--font-heading) }

.everyday { --color: var(--everyday) }
.bills { --color: var(--bills) }
.tax { --color: var(--tax) }
.reserve { --color: var(--reserve) }

.bar { display: flex; height: 0.625rem; border-radius: 1rem; overflow: hidden; background: var(--accent) }
.bar span { background: var(--color); transition: flex-grow 0.3s }

.sum { display: flex; flex-wrap: wrap; gap: 0.5rem 2rem; margin-top: 0.625rem }
.part { display: block }
.part:not(.all) dt::before {
  content: "";
  display: inline-block;
  width: 0.5rem;
  height: 0.5rem;
  margin-right: 0.4rem;
  border-radius: 50%;
  background: var(--color);
}
.all { margin-left: auto; text-align: right }
.overdrawn dd { color: var(--destructive) }

@media (max-width: 60rem) {
  .today { grid-template-columns: 1fr; gap: 0.5rem; padding: 0 0.25rem }
  .sum { display: grid; grid-template-columns: repeat(auto-fill, minmax(6.5rem, 1fr)); gap: 0.375rem 0.75rem }
  .all { margin: 0; text-align: left }
}
