.finale { border-color: var(--brass); background: linear-gradient(120deg, color-mix(in oklab, var(--card) 72%, var(--brass)), var(--card) 70%) }
header { display: flex; flex-wrap: wrap; align-items: center; gap: 0.6rem 1rem }
header > div { flex: 1 1 12rem }
h1, p, dl, dd { margin: 0; overflow-wrap: anywhere }
h1 { font-size: 1.9rem; line-height: 1.15 }
.trophy { display: grid; place-items: center; width: 3.6rem; height: 3.6rem; border-radius: 50%; color: var(--brass-light); background: var(--enamel); animation: present 0.8s cubic-bezier(0.3, 1.6, 0.5, 1) }
.trophy :global(svg) { width: 1.9rem; height: 1.9rem }
.honors { display: grid; grid-template-columns: repeat(auto-fit, minmax(15rem, 1fr)); gap: 0.5rem 1.5rem; padding-top: 0.6rem; border-top: 1px dashed var(--brass) }
.honors > div { display: block }
.honors:empty { display: none }
dt { color: var(--primary-text); font-size: 0.75rem; font-weight: 700; letter-spacing: 0.1em; text-transform: uppercase }

@keyframes present {
  from { transform: scale(0) rotate(-40deg) }
}
