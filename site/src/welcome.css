.welcome { display: grid; gap: 1.5rem 3rem; align-items: start }
h1 { font-size: clamp(2.1rem, 5vw, 3.4rem); line-height: 1.05 }
hgroup p { margin-top: 0.5rem; font-size: 1.1rem }

@media (width >= 56rem) {
  .welcome { grid-template-columns: minmax(0, 1fr) 23rem; grid-template-rows: auto 1fr; padding-top: 2.5rem }
  .entrance { grid-area: 1 / 2 / 3; align-self: center }
}
