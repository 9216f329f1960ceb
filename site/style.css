@import "stet/look";

@palette { color: #8c2332; gray: warm }

/* The page is a courtroom table: green baize, cream paper and red wax. */
:root {
  --font-sans: "Iowan Old Style", "Palatino Linotype", Palatino, Georgia, "Liberation Serif", serif;
  --font-heading: var(--font-sans);
  --font-size: 16px;
  --radius: 5px;

  --baize: #1d4238;
  --walnut: #2a1a13;
  --paper: #fbf3de;
  --ink: #2b2118;
  --faint-ink: #695a47;
  --brass: #e9c46a;
  --wax: #9d2333;

  --stands: #1d6b41;
  --fallen: #a02535;
  --undecided: #5d3fa3;

  --fallen-paper: #b9b7a2;
  --undecided-paper: #e7dcfa;
  --paper-button: #ebdcb4;
  --paper-button-hover: #e2cd96;

  --biting: #ff8e6e;
  --spent: #8aa89d;
  --doubtful: #c9b2ff;
  --filed: #62c4f0;
}

/* The clerk's desk sticks to the foot of the window, so whatever has the focus must clear it. */
:root { scroll-padding-bottom: 9rem }

/* A long explanation makes the desk taller. */
:root:has(.asking) { scroll-padding-bottom: clamp(9rem, 55dvh, 18rem) }

body { margin: 0; background: var(--walnut) }

.courthouse {
  display: grid;
  grid-template: auto minmax(0, 1fr) / minmax(0, 1fr);
  min-height: 100dvh;
  background: var(--walnut);
  color: var(--ink);
}

.masthead {
  display: flex;
  align-items: center;
  gap: 0.5rem;
  padding: 0.5rem 1.25rem;
  border-bottom: 3px double #8a6a35;
  color: var(--paper);
}

.masthead h1 { margin: 0 auto 0 0; font-size: 1.55rem; letter-spacing: 0.01em; white-space: nowrap }
.masthead h1 em { color: var(--brass) }

main { display: grid; grid-template: auto 1fr / minmax(0, 1fr); padding: 0 }

.table { display: grid; grid-template: minmax(0, 1fr) auto / minmax(0, 1fr) }

/* A knob's button may stick out past the chart's edge, and mustn't widen the page. */
.cloth {
  display: flex;
  overflow-x: clip;
  background: radial-gradient(ellipse at 50% 40%, #27564a, var(--baize) 60%, #153129);
}

.cloth.asking { box-shadow: inset 0 0 0 3px var(--brass), inset 0 0 2.5rem #e9c46a55 }

/* On a small screen the desk stays in the window, even while the brief fills it. */
@media (width < 1000px) {
  main { grid-template-rows: auto 1fr auto auto }
  .table { display: contents }

  /* A scrollbar that came and went with the record's length would move the desk's buttons. */
  :root { overflow-y: scroll }
}

/* With room enough, everything fits the window, and the chart is as large as its cloth allows. */
@media (width >= 1000px) {
  .courthouse { height: 100dvh; min-height: 38rem }
  main { grid-template: minmax(0, 1fr) / clamp(17.5rem, 22vw, 22rem) minmax(0, 1fr) }
  .cloth { container-type: size }
  .cloth .chart { max-width: calc(100cqh * var(--width) / var(--height)) }
}

.kicker { margin: 0; color: var(--wax); font-size: 0.75rem; font-weight: 700; letter-spacing: 0.1em; text-transform: uppercase }

/* Buttons that sit on the dark wood. */
.masthead button, .desk button { border: 1px solid #8a6a35; background: #3c271c; color: var(--paper); white-space: nowrap }
.masthead button:enabled:hover, .desk button:enabled:hover { background: #573a29 }
.masthead :focus-visible, .desk :focus-visible { outline-color: #fff }
.desk button.brass { background: var(--brass); color: var(--ink); font-weight: 700 }
.desk button.brass:enabled:hover { background: #f6d98c }

dialog { background: var(--paper); color: var(--ink) }
dialog :is(button, .button):not(.primary, .ghost) { background: var(--paper-button) }
dialog :is(button, .button):not(.primary):hover { background: var(--paper-button-hover) }
dialog::backdrop { background: #140c08b8 }
:root:has(:modal) { overflow: hidden }

.where { margin-right: 0.5rem; color: #d9c9a5; font-style: italic; white-space: nowrap }

@media (width < 700px) {
  .masthead { padding-inline: 0.75rem }
  .masthead h1 { font-size: 1.25rem }
  .masthead button { padding-inline: 0.6rem }
  .where, .masthead button svg { display: none }
}
