.standings { container-type: inline-size }
.standings :global(tr) { --row-background: transparent }
.standings :global(:is(th, td)) { height: auto; padding-block: 0.35rem }
.standings :global(thead :is(tr, th)) { background: none }
.standings :global(tr:has(.winner)) { --row-background: color-mix(in oklab, var(--card) 65%, var(--brass)) }
.player { display: flex; align-items: center; gap: 0.3rem; max-width: 40cqw; font-weight: 600 }
.mark { display: flex; flex: none; color: var(--primary-text) }

/* Six walls have to fit a phone, so their headings take two lines and a long name is cut short. */
@container (width < 34rem) {
  .standings :global(:is(th, td)) { padding-inline: 0.15rem; font-size: 0.8rem }
  .standings :global(thead th) { font-size: 0.68rem; white-space: normal }
  .player { max-width: 22cqw }
}
