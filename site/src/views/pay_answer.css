.answer { display: flex; flex-direction: column; gap: 0.25rem }
h2, p, dl, dd { margin: 0 }
h2 { font: 600 0.9375rem var(--font-sans); color: var(--primary-text) }

.figure { color: var(--muted-foreground) }
.figure strong {
  font: 600 2.75rem / 1.1 var(--font-heading);
  letter-spacing: -0.02em;
  color: var(--foreground);
  overflow-wrap: anywhere;
}
.span { color: var(--muted-foreground); font-size: 0.8125rem }
.gap { display: block; font-weight: 600 }

.limit { margin: 0.875rem 0; line-height: 1.55 }
mark { padding: 0.1em 0.35em; border-radius: 0.25rem; background: var(--limit-soft); color: var(--limit); font-weight: 600 }

.prompt { margin-bottom: 0.875rem; color: var(--primary-text); font-weight: 600 }

.what-ifs { display: block; font-size: 0.875rem }
.what-ifs div { display: flex; justify-content: space-between; gap: 1rem; padding: 0.4rem 0; border-top: 1px solid var(--border) }
dt { color: var(--muted-foreground); font-weight: 400 }
dd { font-variant-numeric: tabular-nums; font-weight: 600 }
