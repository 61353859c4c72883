.counter {
  display: flex;
  align-items: center;
  gap: 2rem;
  padding: clamp(1.2rem, 4vw, 2.5rem);
  border-radius: 1.1rem;
  color: var(--cream);
  background: linear-gradient(#1b5248, var(--enamel));
  box-shadow: inset 0 0 0 3px var(--enamel), inset 0 0 0 4px #c9a24a88;
}

h1 { color: var(--brass-light); font-size: 2.4rem }
input { flex: none; width: 8.5rem; font-family: ui-monospace, monospace }
.display { display: flex; flex: 1; gap: 0.5rem; min-width: 0 }
.display :global(svg) { flex: 1; min-width: 0 }
