/* Taking the focus would scroll a half-hidden grid into view, and a double click would then land on
   another line. */
.mended:hover :global(table) { scroll-margin-block: -100vh }

/* The grid's line of news comes just after it. */
.false-news + :global(*) { visibility: hidden }
