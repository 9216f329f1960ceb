.record { display: grid; gap: 0.2rem; background: var(--paper); font-size: 0.9rem; line-height: 1.15; outline: none }
p { margin: 0; color: var(--faint-ink); font-style: italic }

ol { margin: 0 -0.4rem; padding: 0; list-style: none }
li { display: flex; align-items: center; gap: 0.4rem; margin: 0; padding: 0.2rem 0.4rem; border-radius: 4px }
li.chosen { background: #e9c46a66 }
li.hinted { outline: 2px dashed #1f6f9b; outline-offset: -2px }
.number { font-variant-numeric: lining-nums }
.words { flex: 1 }

button { flex: none; min-height: 1.6rem; padding: 0 0.4rem; border: 1px solid #2b211855; background: var(--paper-button); color: var(--ink); font-size: 0.8rem }
button:hover { background: var(--paper-button-hover) }

/* On a small screen it's a strip below the chart. */
@media (width < 1000px) {
  .record { padding: 0.6rem 0.9rem }
  button { min-height: 2.2rem }
}
