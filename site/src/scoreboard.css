.plates { display: grid; grid-template-columns: minmax(0, 1fr); margin: 0 -0.5rem; padding: 0 }
li { display: flex; align-items: center; gap: 0.55rem; margin: 0; padding: 0.3rem 0.5rem; border-radius: var(--radius); transition: background-color 0.3s }
li[aria-current], .winner { background: color-mix(in oklab, var(--card) 78%, var(--brass)) }
.who { display: grid; flex: none; max-width: 7.5rem; line-height: 1.25 }
.purse { display: flex; align-items: center; gap: 0.3em; white-space: nowrap }
.slices { display: flex; flex: 1; justify-content: end; min-width: 0 }
.served { flex: 0 1 2.8rem; min-width: 0; animation: serve 0.7s cubic-bezier(0.3, 1.4, 0.5, 1) }
p { flex: none; min-width: 2.9rem; text-align: end }
.in-all { display: block; line-height: 1.1; white-space: nowrap }
.score { font: 700 1.35rem var(--font-heading) }

@keyframes serve {
  from { opacity: 0; transform: translateX(-4rem) scale(2.2) }
}
