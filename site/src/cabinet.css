.cabinet {
  container-type: inline-size;
  padding: 0.5rem clamp(0.6rem, 2vw, 1.4rem) clamp(0.7rem, 2vw, 1.1rem);
  border-radius: 1.1rem;
  color: var(--cream);
  background:
    repeating-linear-gradient(90deg, #fff1 0 1px, transparent 1px 22px),
    linear-gradient(#1b5248, var(--enamel));
  box-shadow: inset 0 0 0 3px var(--enamel), inset 0 0 0 4px #c9a24a88, 0 14px 30px -16px #000a;
}

.sign {
  display: flex;
  align-items: center;
  gap: 1rem;
  margin: 0 0 0.4rem;
  color: var(--brass-light);
  font: 700 1.1rem/1.6 var(--font-heading);
  letter-spacing: 0.6em;
  text-indent: 0.6em;
  text-transform: uppercase;
  text-shadow: 0 0 14px #ffd97a99;
}

.sign::before, .sign::after { content: ""; flex: 1; height: 6px; border-block: 1px solid #c9a24a99 }
.windows { display: grid; grid-template-columns: repeat(3, minmax(0, 1fr)); gap: 1.6cqw 2.4cqw; align-items: start }

.window {
  display: grid;
  grid-template-columns: minmax(0, 1fr);
  gap: 0.35em;
  padding: 0.4em 0.5em;
  border-radius: 0.7em;
  color: var(--ink);
  font-size: clamp(0.7rem, 2.1cqw, 0.95rem);
  line-height: 1.25;
  background: linear-gradient(150deg, var(--brass-light), var(--brass) 45%, #e6c877 70%, #c39a42);
  box-shadow: inset 0 1px #fff9, inset 0 -2px #0003, 0 3px 8px #0007;
}

.plaque { display: flex; align-items: center; gap: 0.45em; text-align: start }
.plaque b { flex: none; width: 1.5em; border-radius: 50%; color: var(--brass-light); background: var(--ink); line-height: 1.5em; text-align: center }
.flavor { font: 700 1.08em/1.05 var(--font-heading) }

.nook {
  position: relative;
  display: grid;
  grid-template-columns: minmax(0, 1fr);
  place-items: center;
  height: max(4rem, 14.5cqw);
  border-radius: 0.4em;
  background: radial-gradient(ellipse at 50% 0, #fffbe9, #f7dfa6 65%, #e3b96c);
  box-shadow: inset 0 0 0 2px #6d501a, inset 0 6px 14px #6d501a55;
  perspective: 280cqw;
  perspective-origin: left;
}

.slice { height: max(3.4rem, 12.8cqw); max-width: 94% }

.door {
  position: absolute;
  inset: 0;
  border: 2px solid #7d5d1f;
  border-radius: inherit;
  background: linear-gradient(115deg, transparent 12%, #fff6 13% 19%, transparent 20% 23%, #fff4 24% 26%, transparent 27%);
  transform-origin: left;
  transition: transform 0.9s cubic-bezier(0.3, 1.4, 0.5, 1);
}

.door::after { content: ""; position: absolute; inset: 38% 0.25em 38% auto; width: 0.4em; border-radius: 1em; background: #7d5d1f }
.open .nook { background: radial-gradient(ellipse at 50% 0, #55452c, #241b10) }
.open .door { transform: rotateY(-85deg); border-color: var(--brass-light); background-color: #d9f0ee66 }

.taker { max-width: 76%; overflow: hidden; color: var(--cream); font: 700 1.35em/1.2 var(--font-heading); text-align: center; text-overflow: ellipsis; white-space: nowrap }
.taker small { display: block; color: var(--brass-light); font: italic 400 0.7em/1.3 var(--font-heading) }

.terms { display: flex; align-items: center; justify-content: space-between; font-weight: 700; white-space: nowrap }
.price::before { content: ""; display: inline-block; width: 0.28em; height: 1.15em; margin-inline: 0.3em 0.5em; border-radius: 1em; background: var(--ink); box-shadow: 0 0 0 2px #fff6; vertical-align: -0.2em }
.points { padding: 0.12em 0.55em; border-radius: 1em; color: #fff; background: var(--cherry) }

@container (width < 30rem) {
  .plaque { min-height: 2.3em }
  .price::before { display: none }
  .points { padding-inline: 0.35em }
}
