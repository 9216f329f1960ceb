.opinion {
  display: flex;
  flex-direction: column;
  gap: 0;
  width: min(74rem, 100vw - 1.5rem);
  max-width: none;
  max-height: min(52rem, 100dvh - 1.5rem);
  padding: 0;
  overflow: hidden;
}

.sheets { display: grid; grid-template: minmax(0, 1fr) / minmax(0, 1fr) minmax(0, 0.9fr); min-height: 0; margin: 0 }

article { padding: 1.6rem 2.2rem; overflow-y: auto; outline: none; font-size: 1.06rem; line-height: 1.45 }
article > p { margin: 0 0 0.8rem }

header { display: grid; justify-items: center; gap: 0.5rem; margin-bottom: 1rem; padding-bottom: 0.8rem; border-bottom: 3px double #2b211855; text-align: center }
h2 { margin: 0; font-size: 2rem; line-height: 1.1 }
.byline { margin: 0; color: var(--faint-ink); font-size: 0.95rem; font-style: italic }

.granted { display: flex; align-items: center; gap: 0.8rem; margin: 0.3rem 0; font-size: 1.25rem }
.granted b { padding: 0 0.5em; border: 3px solid; border-radius: 4px; color: var(--stands); font-size: 0.85em; letter-spacing: 0.1em; text-transform: uppercase; rotate: -2deg }

.preamble::first-letter { float: left; padding: 0.06em 0.1em 0 0; color: var(--wax); font-size: 3.1em; font-weight: 700; line-height: 0.82 }

.account { margin: 0 0 0.8rem; padding-left: 0.7rem; border-left: 3px double #2b211855 }
.account p { margin: 0.35rem 0 }
.account b { color: var(--wax) }

ol { margin: 0 0 0.8rem; padding-left: 1.6rem }
li { margin: 0; padding: 0.35rem 0.5rem; border-radius: 4px }
li.chosen { background: #e9c46a40 }
li::marker { color: var(--wax); font-weight: 700 }
li i { font-weight: 700 }
cite { font-style: normal; text-decoration: underline #c9962b 2px; text-underline-offset: 3px }

strong { font-variant: small-caps; letter-spacing: 0.03em; white-space: nowrap }
.stands { color: var(--stands) }
.fallen { color: var(--fallen) }
.undecided { color: var(--undecided) }

.dissent { padding-top: 0.8rem; border-top: 1px solid #2b211833; color: var(--faint-ink) }

aside { display: flex; flex-direction: column; justify-content: center; gap: 0.8rem; padding: 1.2rem; overflow: hidden; background: #efe3c4 }
aside p { margin: 0; color: var(--faint-ink); font-size: 0.9rem; text-align: center }
.portrait { align-self: center; width: min(19rem, 32vh) }

/* The exhibit is too small for the holdings, so its cards have only their names and stamps. */
.exhibit { border-radius: 6px; background: var(--baize) }
.exhibit :global(:is(.holding, .year, .seal, .axes)) { display: none }
.exhibit :global(.paper) { justify-content: space-evenly; font-size: calc(26 * var(--unit)) }
.exhibit :global(.name) { margin: 0 0.1em; border: 0; white-space: normal }
.exhibit :global(.foot) { justify-content: center }
.faded { opacity: 0.3 }

footer { display: flex; justify-content: end; gap: 0.5rem; margin: 0; padding: 0.7rem 1.2rem; border-top: 1px solid #2b211833 }

@media (width < 900px) {
  .sheets { grid-template-columns: minmax(0, 1fr) }
  aside { display: none }
  article { padding: 1.1rem; font-size: 1rem }
  h2 { font-size: 1.5rem }
}
