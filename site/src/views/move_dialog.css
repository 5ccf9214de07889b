/* An envelope's name needs more than half of a phone's width. */
@media (max-width: 26rem) {
  form > div.pair { grid-auto-flow: row }
}
