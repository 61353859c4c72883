.countdown { display: flex; flex: none; align-items: center; gap: 0.35rem; margin: 0; padding: 0.3rem 0.8rem; border: 1px solid var(--border); border-radius: 2rem; background: var(--card); font-size: 1.1rem; font-weight: 700; font-variant-numeric: tabular-nums }
.urgent { border-color: var(--cherry); color: #fff; background: var(--cherry) }
