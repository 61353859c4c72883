header { display: flex; align-items: center; gap: 1rem; min-height: 3.9rem }
header > div { flex: 1; min-width: 0 }
h1 { margin: 0; font-size: 1.9rem; line-height: 1.2 }
.mine h1 { color: var(--primary-text) }
.news { margin: 0; font-size: 1.05rem; line-height: 1.3; overflow-wrap: anywhere }

/* The news may take two lines on a phone, and the wall mustn't jump under a finger. */
@media (width < 36rem) {
  .news { min-height: 2.6em; font-size: 1rem }
}
