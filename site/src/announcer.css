header { display: flex; align-items: center; gap: 1rem; min-height: 3.9rem }
header > div { flex: 1; min-width: 0 }
h1 { margin: 0; font-size: 1.9rem; line-height: 1.2 }
.which-wall { margin: 0; color: var(--muted-foreground); font-size: 0.75rem; font-weight: 700; letter-spacing: 0.1em; text-transform: uppercase }
.mine h1 { color: var(--primary-text) }
.news { margin: 0; font-size: 1.05rem; line-height: 1.3; overflow-wrap: anywhere }

/* The news may take two lines on a phone, and the wall mustn't jump under a finger. */
@media (width < 36rem) {
  .news { min-height: 2.6em; font-size: 1rem }
}

/* The last move's coins fall in time with their sound. */
header > .chute { display: flex; flex: none; gap: 0.15em; font-size: clamp(0.9rem, 3vw, 1.9rem) }
.chute .coin { animation: fall 0.5s backwards }
.chute .coin:nth-child(2) { animation-delay: 0.28s }
.chute .coin:nth-child(3) { animation-delay: 0.56s }

@keyframes fall {
  0% { opacity: 0; transform: translateY(-2.2em) rotateY(270deg); animation-timing-function: ease-in }
  45% { opacity: 1; transform: none; animation-timing-function: ease-out }
  70% { transform: translateY(-0.3em); animation-timing-function: ease-in }
}
