.booths { display: grid; grid-template-columns: repeat(auto-fill, minmax(17rem, 1fr)); gap: 0.8rem; margin: 0; padding: 0; list-style: none }
.booths li { margin: 0 }
.booths a { display: grid; grid-template-columns: auto minmax(0, 1fr); align-items: center; gap: 0.2rem 0.9rem; padding: 0.9rem 1rem; color: inherit; text-decoration: none }
.booths a:hover { border-color: var(--brass) }
.booths .row { --gap: 0.1rem 0.5rem }
.thumbnail { grid-row: span 2; width: 4.8rem; height: auto }
.stats { grid-template-columns: repeat(3, 1fr) }
.stats > div { padding-top: 0; border: 0 }
