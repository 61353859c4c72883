.booth :global([role=tabpanel]) { display: grid; grid-template-columns: minmax(0, 1fr); gap: 0.7rem }

/* Six walls' tabs have to fit a phone. */
@media (width < 26rem) {
  .booth :global([role=tablist]) { gap: 0.55rem }
  .booth :global([role=tab]) { font-size: 0.9rem }
}
