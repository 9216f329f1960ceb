.chart {
  --unit: calc(100cqw / var(--width));
  container-type: inline-size;
  position: relative;
  isolation: isolate;
  width: 100%;
  aspect-ratio: var(--width) / var(--height);
  margin: auto;
  user-select: none;
  -webkit-user-select: none;
}

/* A pin has no size, so it takes no presses. A transform here would trap a knob's layers inside it. */
.pin {
  position: absolute;
  left: calc(var(--x) * var(--unit));
  top: calc(var(--y) * var(--unit));
  display: grid;
  grid-template: max-content / max-content;
  place-content: center;
  width: 0;
  height: 0;
}

.arrows { position: absolute; inset: 0; width: 100%; height: 100%; overflow: visible; pointer-events: none }

.axes text {
  fill: #9dbbaf;
  font-size: 14px;
  letter-spacing: 0.16em;
  text-anchor: middle;
  text-transform: uppercase;
}

.arrow { color: var(--biting); transition: color 0.3s, opacity 0.2s }
.arrow .shaft { fill: none; stroke: currentColor; stroke-width: 4.5; stroke-linecap: round }
.arrow .head { fill: currentColor; stroke: currentColor; stroke-width: 3; stroke-linejoin: round }
.arrow.faded { opacity: 0.3 }
.arrow.fallen { color: var(--spent) }
.arrow.fallen .shaft { stroke-width: 2; stroke-dasharray: 7 7 }
.arrow.fallen .head { fill: var(--baize); stroke-width: 2 }
.arrow.undecided { color: var(--doubtful) }
.arrow.undecided .shaft { stroke-dasharray: 0.1 9 }

/* A spent arrow is faint to begin with, so it's made brighter when it's picked out. */
:global(.cloth) .arrows:has(.faded) .arrow.fallen:not(.faded) { color: var(--paper) }

.paper {
  --tone: var(--stands);
  display: flex;
  flex-direction: column;
  box-sizing: border-box;
  width: calc(var(--card-width) * var(--unit));
  height: calc(var(--card-height) * var(--unit));
  overflow: hidden;
  border-radius: 0.25em;
  background: var(--paper);
  box-shadow: 0 0.3em 0.7em #0007;
  color: var(--ink);
  font-size: calc(16 * var(--unit));
  line-height: 1.12;
  text-align: center;
  white-space: normal;
  transition: background 0.35s, rotate 0.45s cubic-bezier(0.3, 1.8, 0.5, 1), box-shadow 0.35s;
}

.tall .paper { font-size: calc(19 * var(--unit)) }

.paper.fallen { --tone: #861c2a; rotate: -3.5deg; background: var(--fallen-paper); box-shadow: 0 0.05em 0.15em #0008 }
.paper.undecided { --tone: var(--undecided); rotate: 1.5deg; background: var(--undecided-paper) }

.name {
  margin: 0.4em 0.4em 0;
  padding-bottom: 0.2em;
  border-bottom: 1px solid #2b211833;
  font-weight: 700;
  white-space: nowrap;
}

.tall .name { font-size: 0.92em }

.holding { flex: 1; align-content: center; padding: 0 0.45em; font-style: italic; font-weight: 400; text-wrap: balance }

.foot { display: flex; align-items: center; justify-content: space-between; padding: 0 0.5em 0.35em }
.year { color: #4c4032; font-size: 0.85em; font-weight: 400 }

.stamp {
  padding: 0.12em 0.35em 0.08em;
  border: 0.14em solid;
  border-radius: 0.2em;
  color: var(--tone);
  font-size: 0.75em;
  font-weight: 700;
  letter-spacing: 0.06em;
  text-transform: uppercase;
  rotate: -4deg;
}

.seal {
  display: flex;
  align-items: center;
  justify-content: safe center;
  gap: 0.15em;
  padding: 0.25em 0;
  background: var(--wax);
  color: #fff;
  font-size: 0.9em;
  font-weight: 700;
  white-space: nowrap;
  transition: background 0.35s;
}

.tall .seal { font-size: 0.8em }
.seal.met { background: var(--brass); color: var(--ink) }
.seal :global(svg) { flex: none; width: 0.95em; height: 0.95em; stroke-width: 3 }

/* When a change reaches a card, it's stamped, and a spark runs down each of its arrows. */
.spark { fill: none; stroke: #fff8dc; stroke-width: 11; stroke-linecap: round; stroke-dasharray: 0.01 2; opacity: 0 }

@media (prefers-reduced-motion: no-preference) {
  .struck { animation: jolt 0.4s ease-out }
  .struck .stamp { animation: thump 0.28s cubic-bezier(0.6, 0, 1, 1) }
  .spark { animation: run 0.42s ease-in; filter: drop-shadow(0 0 7px var(--brass)) }
}

@keyframes jolt { 30% { scale: 1.1; box-shadow: 0 0 1.6em 0.3em #fff3c9aa } }
@keyframes thump { from { scale: 3; opacity: 0; translate: -2.5em -2.5em } }
@keyframes run { from { stroke-dashoffset: 0; opacity: 1 } to { stroke-dashoffset: -1; opacity: 1 } }
