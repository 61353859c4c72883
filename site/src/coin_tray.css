.tray.card { position: sticky; bottom: 0.4rem; display: flex; flex-wrap: wrap; align-items: center; gap: 0.5rem 1rem; padding: 0.6rem 0.8rem; box-shadow: 0 4px 18px -6px #0005 }
.tray.ready { border-color: var(--brass) }
p { display: grid; flex: 1 1 12rem; margin: 0 }
.prompt { font: 700 1.15rem/1.25 var(--font-heading) }
.moves { display: grid; flex: 1 1 22rem; grid-template-columns: repeat(4, 1fr); gap: 0.4rem }
button { display: grid; justify-items: center; gap: 0.1rem; width: 100%; height: auto; padding: 0.45rem 0.3rem; font-weight: 700; white-space: nowrap }
button span { display: flex; align-items: center; gap: 2px; height: 1.2rem }
.ready button:enabled { color: var(--cream); background: #1b5248 }
.ready button:enabled:hover { background: #256b5e }
