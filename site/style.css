@import "stet/look";

@palette { color: #1d6b5a; gray: warm }

:root {
  --font-heading: "Iowan Old Style", Charter, "Bitstream Charter", Georgia, "Liberation Serif", serif;
  --radius: 0.5rem;

  --desk: #f5f0e6;
  --paper: #fffefb;
  --now: rgb(224 162 46 / 0.12);
  --reserve: #1d6b5a;
  --everyday: #e0a22e;
  --bills: #5b8fc7;
  --tax: #8d6aa8;
  --income: #c9b78f;
  --limit: #b03d1e;
  --limit-soft: #fde8df;
}

@media screen and (prefers-color-scheme: dark) {
  :root {
    --desk: #171614;
    --paper: #211f1c;
    --reserve: #5cc4a9;
    --everyday: #e6b450;
    --bills: #7fb0e6;
    --tax: #b899d1;
    --income: #8a7b5a;
    --limit: #ff9d7e;
    --limit-soft: #47261b;
  }
}

html, body { background: var(--desk) }

.page { max-width: 82rem; margin: 0 auto; padding: 0 1.5rem 3rem }
.page main, .screen { display: grid; grid-template-columns: minmax(0, 1fr); gap: 1.25rem }

.top { display: flex; flex-wrap: wrap; align-items: center; gap: 0.25rem 2rem; padding: 0.875rem 0 1.375rem }
.top h1 { display: flex; align-items: center; gap: 0.5rem; margin: 0; font-size: 1.5rem }
.top h1 svg { color: var(--reserve) }
.page [role="tablist"] { margin: 0; border: 0; box-shadow: none }
.top [role="tab"] { font-size: 0.9375rem }
.tools { --gap: 0.125rem }
.screen { margin: 0; padding: 0 }

.sample { margin: 0; padding: 0.375rem 1rem; border-radius: 0 0 0.625rem 0.625rem; background: var(--primary); color: var(--primary-foreground); font-size: 0.8125rem; text-align: center }
.sample.unreadable { background: var(--destructive-fill); color: var(--destructive-foreground) }
.sample button { margin-left: 0.875rem; color: inherit; font: inherit; font-weight: 700; text-decoration: underline }

/* Each part of the page is a sheet of paper on the desk. */
.sheet {
  padding: 1.5rem 1.75rem;
  border: 1px solid var(--border);
  border-radius: 0.875rem;
  background: var(--paper);
  box-shadow: 0 1px 2px rgb(60 40 10 / 0.05);
}


.sheet > header { display: flex; flex-wrap: wrap; align-items: center; gap: 0.5rem 0.75rem; margin-bottom: 1rem }
.sheet:has(.month-grid) > header { margin-bottom: 0.25rem }
.sheet > header hgroup { flex: 1 1 16rem }
.sheet > header h2 { margin: 0; font: 600 1.5rem var(--font-heading) }
.sheet > header p { margin: 0; color: var(--muted-foreground); font-size: 0.875rem }

@media (max-width: 60rem) {
  .page { padding-inline: 0.75rem }
  .sheet { padding: 1rem }
}

@media (max-width: 40rem) {
  .top { column-gap: 1rem }
  .top [role="tablist"] { order: 1; width: 100% }
}

dialog h2 { font: 600 1.5rem var(--font-heading) }
dialog footer .away { margin-inline-end: auto }
dialog .pair { display: grid; grid-auto-columns: minmax(0, 1fr); grid-auto-flow: column; align-items: start; gap: 1rem }
dialog p.muted { margin: 0; font-size: 0.8125rem }
