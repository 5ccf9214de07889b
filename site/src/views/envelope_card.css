.envelope {
  --tint: color-mix(in srgb, var(--color) 11%, var(--paper));
  position: relative;
  display: block;
  flex: 1;
  min-width: 0;
  padding: 3.25rem 0.75rem 0.625rem;
  border: 1px solid color-mix(in srgb, var(--color) 45%, var(--paper));
  border-radius: 0.5rem;
  background: var(--tint);
  text-align: center;
}
.everyday { --color: var(--everyday) }
.bill { --color: var(--bills) }
.tax { --color: var(--tax) }

.flap {
  position: absolute;
  inset: 0 0 auto;
  height: 2.5rem;
  border-radius: 0.4375rem 0.4375rem 0 0;
  background: color-mix(in srgb, var(--color) 34%, var(--paper));
  font: 600 0.6875rem / 1.25rem var(--font-sans);
  clip-path: polygon(0 0, 100% 0, 100% 15%, 50% 100%, 0 15%);
}

.seal {
  position: absolute;
  top: 1.125rem;
  left: calc(50% - 0.9375rem);
  display: grid;
  place-items: center;
  width: 1.875rem;
  height: 1.875rem;
  min-height: 0;
  border: 1px solid var(--color);
  border-radius: 50%;
  background: var(--paper);
  color: var(--muted-foreground);
  font-size: 0.875rem;
  transition: background 0.15s, scale 0.15s;
}
button.seal:hover { scale: 1.1 }
.sealed { border-color: #7d2616; background: #a5371f; color: #fff; box-shadow: inset 0 0 0 2px rgb(255 255 255 / 0.2) }

h3, p { margin: 0 }
h3 { overflow: hidden; font: 600 0.875rem / 1.4 var(--font-sans); text-overflow: ellipsis; white-space: nowrap }
.holds { font: 600 1.5rem / 1.25 var(--font-heading); overflow-wrap: anywhere }
.purpose, .news { color: var(--muted-foreground); font-size: 0.75rem; line-height: 1.5 }
.alarming { color: var(--limit); font-weight: 600 }

.level { height: 0.25rem; margin: 0.375rem 0; overflow: hidden; border-radius: 1rem; background: color-mix(in srgb, var(--color) 22%, var(--paper)) }
.level span { display: block; height: 100%; background: var(--color); transition: width 0.3s }

.actions { display: flex; justify-content: center; gap: 0.25rem; margin-top: 0.5rem }
.actions button:not(.ghost) { background: var(--paper); box-shadow: inset 0 0 0 1px color-mix(in srgb, var(--color) 55%, var(--paper)) }
.actions button:hover { background: color-mix(in srgb, var(--color) 30%, var(--paper)) }
