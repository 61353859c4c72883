@import "stet/look";

@palette { color: #b3203a; gray: warm }

:root {
  --font-heading: "Iowan Old Style", "Palatino Linotype", Palatino, Georgia, serif;
  --font-size: 15px;
  --radius: 0.7rem;

  /* The cabinet's materials, which are the same by day and by night. */
  --enamel: #10352f;
  --brass: #cfa64b;
  --brass-light: #f5e0a0;
  --cream: #fff6df;
  --cherry: #a81c35;
  --ink: #33240b;
}

html, body { background: color-mix(in oklab, var(--background) 91%, var(--brass)) }
h1, h2 { font-family: var(--font-heading); font-weight: 700 }
h2 { font-size: 1.3rem }

.masthead, .floor { max-width: 76rem; margin-inline: auto; padding-inline: clamp(0.6rem, 2.5vw, 1.5rem) }
.masthead { display: flex; align-items: center; gap: 0.25rem; height: 3.5rem }
.masthead a { text-decoration: none }
.wordmark { display: flex; align-items: center; gap: 0.5rem; margin-inline-end: auto; color: inherit; font: 700 clamp(0.9rem, 3.4vw, 1.25rem)/1 var(--font-heading) }
.wordmark span { text-wrap: balance }
.wordmark svg { flex: none; width: 2.6rem; height: auto }
.floor { display: grid; grid-template-columns: minmax(0, 1fr); gap: 1.5rem; padding-block: 0.25rem 1.5rem }
.floor:first-child { padding-top: 1.5rem }

/* A booth has its wall, and beside or below that, its players. */
.booth { display: grid; grid-template-columns: minmax(0, 1fr); gap: 1rem 1.25rem; align-items: start }
.booth > * { display: grid; grid-template-columns: minmax(0, 1fr); gap: 0.7rem }
.booth .card { padding: 1rem; --gap: 0.6rem }

@media (width >= 58rem) {
  .booth { grid-template-columns: minmax(0, 1fr) 21rem }
}

.window-button { display: block; width: 100%; padding: 0; border-radius: 0.7rem; white-space: normal; transition: translate 0.15s, box-shadow 0.15s }
.window-button:disabled { opacity: 1; cursor: default }
.window-button:enabled:hover { translate: 0 -2px }
.window-button:focus-visible { outline: 2px dashed var(--cream); outline-offset: 4px }
.window-button[aria-pressed=true] { box-shadow: 0 0 0 3px #fff, 0 0 22px 5px #ffdf8acc }

.coin { display: inline-block; flex: none; width: 1.1em; height: 1.1em; border-radius: 50%; background: radial-gradient(circle at 35% 30%, #fff2b8, #e3b23c 65%); box-shadow: inset 0 0 0 1px #946a14, inset 0 0 0 0.18em #f6d672 }

/* Names and figures, joined by dots as on a menu. */
.bill { display: grid; grid-template-columns: minmax(0, 1fr); gap: 0.25rem; margin: 0 }
.bill > div { display: flex; align-items: baseline; gap: 0.4rem }
.bill > div::before { content: ""; flex: 1; order: 1; border-bottom: 1px dotted var(--muted-foreground) }
.bill dt { margin: 0; color: inherit; font: inherit }
.bill dd { flex: none; order: 2; margin: 0; font-weight: 700 }

.how-to-play { display: grid; gap: 0.6rem; margin: 0; padding-inline-start: 1.4rem }
.how-to-play ::marker { color: var(--primary-text); font-weight: 700 }
.clipped { min-width: 0; overflow: hidden; text-overflow: ellipsis; white-space: nowrap }

@media (prefers-reduced-motion: reduce) {
  * { animation: none !important; transition: none !important }
}

.sign-in { width: 100%; max-width: 24rem; margin-inline: auto }
.signed-out { visibility: hidden }
.sign-in-again { width: 26rem; border: 0; background: none; box-shadow: none }
.sign-in-again[open] { display: grid; gap: 1rem }
.sign-in-again > .row { order: -1 }
.sign-in-again::backdrop { background: var(--background) }
fieldset[name=code] { display: contents }
