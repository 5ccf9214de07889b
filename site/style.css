@import "stet/look";

@palette { color: #1d6b5a; gray: warm }

:root {
  --font-heading: "Iowan Old Style", Charter, "Bitstream Charter", Georgia, "Liberation Serif", serif;
  --radius: 0.5rem;

  --desk: light-dark(#f5f0e6, #171614);
  --paper: light-dark(#fffefb, #211f1c);
  --reserve: light-dark(#1d6b5a, #5cc4a9);
  --everyday: light-dark(#e0a22e, #e6b450);
  --bills: light-dark(#5b8fc7, #7fb0e6);
  --tax: light-dark(#8d6aa8, #b899d1);
  --limit: light-dark(#b03d1e, #ff9d7e);
  --limit-soft: light-dark(#fde8df, #47261b);
}

html, body { background: var(--desk) }

.page { max-width: 82rem; margin: 0 auto; padding: 0 1.5rem 3rem }
.page main { display: grid; grid-template-columns: minmax(0, 1fr); gap: 1.25rem }

.top { display: flex; flex-wrap: wrap; align-items: center; gap: 0.25rem 2rem; padding: 0.875rem 0 1.125rem }
.top h1 { display: flex; align-items: center; gap: 0.5rem; margin: 0; font-size: 1.5rem }
.top h1 svg { color: var(--reserve) }

/* Each part of the page is a sheet of paper on the desk. */
.sheet {
  padding: 1.5rem 1.75rem;
  border: 1px solid var(--border);
  border-radius: 0.875rem;
  background: var(--paper);
  box-shadow: 0 1px 2px rgb(60 40 10 / 0.05);
}


@media (max-width: 60rem) {
  .page { padding-inline: 0.75rem }
  .sheet { padding: 1rem }
}
