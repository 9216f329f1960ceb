.docket { width: min(58rem, 100vw - 1.5rem); max-width: none }

header { display: flex; align-items: start; justify-content: space-between }
h2 { margin: 0; font-size: 1.7rem }
.totals { margin: 0; color: var(--faint-ink) }

ol { display: grid; grid-template-columns: repeat(5, minmax(0, 1fr)); gap: 0.6rem; padding: 0; list-style: none }
li { display: grid; margin: 0 }

.peg {
  position: relative;
  display: grid;
  grid-template-rows: auto 1fr;
  justify-items: center;
  gap: 0.2rem;
  padding: 0.6rem 0.5rem;
  border: 1px solid #2b21182b;
  border-radius: 6px;
  color: var(--ink);
  line-height: 1.15;
  text-align: center;
  text-decoration: none;
}

.peg:hover { background: #e9c46a40 }
.peg[aria-current] { border-color: var(--wax); box-shadow: 0 0 0 1px var(--wax) }
.peg small { color: var(--faint-ink) }

.in-progress { position: absolute; top: -0.45rem; padding: 0.1rem 0.5rem; border-radius: 3px; background: var(--wax); color: #fff; font-size: 0.8rem; font-weight: 700 }

/* A hat is only a shadow until its case is won. */
.peg > svg { width: 5rem; filter: brightness(0); opacity: 0.17; transition: rotate 0.2s }
.peg:hover > svg { rotate: -8deg }
.won > svg { filter: none; opacity: 1 }

.circuit { display: flex; flex-wrap: wrap; align-items: center; gap: 0.6rem; padding-top: 0.9rem; border-top: 3px double #2b211855 }
.circuit p { flex: 1 1 20rem; margin: 0; line-height: 1.3 }

@media (width < 760px) {
  ol { grid-template-columns: repeat(2, minmax(0, 1fr)) }
}
