.ledge { display: grid; grid-template-columns: minmax(0, 1fr); align-content: center; gap: 0.2rem; min-height: 2.6rem; padding-top: 0.4rem }
.note { font-size: clamp(0.72rem, 2cqw, 0.88rem); line-height: 1.2; text-align: center; overflow-wrap: anywhere }
.gauge { display: flex; align-items: center; justify-content: center; gap: 0.35cqw; padding-inline: 6% }
.gauge i { flex: 0 1 0.85rem; aspect-ratio: 1; border-radius: 50%; box-shadow: inset 0 0 0 1px #fff6df66; transition: background-color 0.4s }
.gauge .sure { background-color: #ffd45e; box-shadow: none }
.gauge .maybe { background: linear-gradient(135deg, #ffd45e99 50%, transparent 50%); box-shadow: inset 0 0 0 1px #ffd45e }
.hint { margin: 0 }
