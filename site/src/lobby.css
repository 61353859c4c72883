header { display: flex; flex-wrap: wrap; align-items: center; gap: 0.6rem }
hgroup { flex: 1 1 16rem; min-width: 0 }
h1 { font-size: 1.9rem }
h2 small { font: 400 0.9rem var(--font-sans) }
.code { color: var(--foreground); font: 700 1.2rem ui-monospace, monospace; letter-spacing: 0.12em; white-space: nowrap; user-select: all }
.seats { display: grid; grid-template-columns: minmax(0, 1fr); gap: 0.5rem; margin: 0; padding: 0 }
.seats li { display: flex; align-items: center; gap: 0.5rem; margin: 0 }
.name { font-weight: 600 }

/* With two columns, the walls go straight under the header, and the players beside both. */
@media (width >= 58rem) {
  .booth.walls-last { row-gap: 0.7rem }
  .walls-last > aside { grid-area: 1 / 2 / span 2 }
}
