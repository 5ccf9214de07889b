.moves { max-width: 36rem; margin-inline: auto; outline: none }
h3 { margin: 1.25rem 0 0.25rem; font: 600 1.125rem var(--font-heading) }
ul { margin: 0; font-size: 0.875rem; overflow-wrap: anywhere }
