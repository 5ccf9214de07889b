/* A date needs more than half of a small phone's width. */
@media (max-width: 23rem) {
  form > div.pair { grid-auto-flow: row }
}
