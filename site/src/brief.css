.brief {
  display: flex;
  flex-direction: column;
  gap: 0.7rem;
  padding: 0.9rem 1.3rem 1.1rem;
  overflow-y: auto;
  background: var(--paper);
}

/* The goose gives up its height first when a long petition needs the room. */
.portrait { flex: 0 1 14rem; min-height: 5.5rem }
.portrait :global(svg) { height: 100% }

hgroup { display: grid; align-content: end; gap: 0.1rem }
h2 { margin: 0; font-size: 1.45rem; line-height: 1.12 }
.story { margin: 0; font-size: 1rem; line-height: 1.32 }

.requests { display: grid; gap: 0.25rem; margin: 0; padding: 0.7rem 0 0; border-top: 1px solid #2b211833; list-style: none }
.requests li { position: relative; display: flex; align-items: center; gap: 0.45rem; margin: 0; color: var(--wax); line-height: 1.25 }
.requests li.met { color: var(--stands) }
.requests :global(svg) { flex: none }
.requests i { color: var(--ink); font-weight: 700 }

.tally { display: flex; margin: 0; border-block: 3px double #2b211855 }
.tally div { flex: 1; display: flex; align-items: baseline; justify-content: center; gap: 0.5rem; padding: 0.2rem }
.tally dt { color: var(--faint-ink); font-size: 0.8rem; letter-spacing: 0.12em; text-transform: uppercase }
.tally dd { margin: 0; font-size: 1.6rem; font-weight: 700; font-variant-numeric: lining-nums }
.over dd { color: var(--wax) }

.reminder { margin-top: auto; font-size: 0.9rem }
.reminder :global(ul) { margin: 0 }

@media (height < 740px) {
  .reminder { display: none }
}

/* On a small screen it's a strip above the chart. */
@media (width < 1000px) {
  .brief { display: grid; grid-template-columns: minmax(0, 1fr) clamp(7rem, 22vw, 11rem); gap: 0.4rem 0.8rem; padding: 0.7rem 0.9rem }
  .portrait { grid-area: 1 / 2 / 3; align-self: center }
  h2 { font-size: 1.2rem }
  .story { font-size: 0.92rem }
  .requests { grid-column: 1 / -1; grid-template-columns: repeat(auto-fill, minmax(min(45%, 11rem), 1fr)); gap: 0.1rem 0.3rem; padding-top: 0.4rem; font-size: 0.82rem }
  .requests li { gap: 0.25rem }
  .reminder { display: none }
  .tally { grid-column: 1 / -1 }
  .tally dd { font-size: 1.15rem }
}
