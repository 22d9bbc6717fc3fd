@media (min-width: 56.01rem) {
  .sitting { grid-template-rows: auto 1fr; row-gap: 1rem }
  .sitting > .plate { grid-area: 1 / 1 / 3 / 2 }
}
