.unplaced { color: var(--muted-foreground); font-size: 0.9rem }
.log { max-height: 17rem; margin: 0; padding: 0; overflow-y: auto; font-size: 0.9rem }
.log:empty { display: none }
li { display: flex; justify-content: space-between; gap: 0.5rem; margin: 0; padding: 0.35rem 0; border-top: 1px dashed var(--border); line-height: 1.3; overflow-wrap: anywhere }
li span { flex: none; color: var(--muted-foreground) }
.opened { color: var(--primary-text); font-weight: 700 }
