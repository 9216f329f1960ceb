.ruling, .knob { min-width: 0; min-height: 0; padding: 0; border: 0; background: none; cursor: grab; touch-action: none }

.ruling { display: block; border-radius: 4px; transition: scale 0.15s, opacity 0.15s, box-shadow 0.15s }
.ruling.hinted { outline: 3px dashed var(--filed); outline-offset: 5px }
.ruling.open { cursor: crosshair }
.ruling.open.aimed { scale: 1.04; box-shadow: 0 0 0 4px var(--filed) }
.ruling.barred { opacity: 0.72; cursor: not-allowed }
.ruling[aria-pressed="true"] { scale: 1.05; box-shadow: 0 0 0 4px var(--brass), 0 0 24px 4px #e9c46a99 }

.ruling:focus-visible, .knob:focus-visible { outline: 3px solid #fff; outline-offset: 3px }

@media (hover: hover) {
  .ruling:not(.barred):hover { scale: 1.04 }
}

/* A knob is a brass tack, inside a larger button that's easier to hit. */
.knob {
  --room: calc(var(--knob-room) * var(--unit));
  display: grid;
  place-items: center;
  width: max(28px, var(--room));
  height: max(28px, var(--room));
  border-radius: 50%;
}

/* On a phone the buttons overlap. Above them all lies the room that routing.stet keeps for each
   knob, so that a press on a tack's very edge can't go to a neighbor. Above that lie the tacks. */
.knob::before { content: ""; grid-area: 1 / 1; z-index: 1; width: var(--room); aspect-ratio: 1; border-radius: 50% }

.tack {
  grid-area: 1 / 1;
  z-index: 2;
  width: max(12px, calc(16 * var(--unit)));
  aspect-ratio: 1;
  border-radius: 50%;
  background: radial-gradient(circle at 35% 30%, #fff3c9, var(--brass) 45%, #9b7523);
  box-shadow: 0 1px 3px #000a;
  transition: scale 0.15s;
}

.filed .tack { background: radial-gradient(circle at 35% 30%, #e5f8ff, var(--filed) 45%, #1f6f9b) }
.knob:hover .tack, .knob[aria-pressed="true"] .tack { scale: 1.45 }

/* A contrast theme would drop a tack's gradient, which is all there is of it. So a tack keeps its
   brass or blue, and gets a rim in the theme's own color. One that's held is a solid diamond. */
@media (forced-colors: active) {
  .tack { forced-color-adjust: none; box-sizing: border-box; border: 2px solid CanvasText; box-shadow: none }
  .knob[aria-pressed="true"] .tack { border-radius: 0; background: CanvasText; rotate: 45deg }
}

/* While the player is asking why, the cards answer and the knobs do nothing. */
:global(.asking) .ruling { cursor: help }
:global(.asking) .knob { pointer-events: none }
:global(.asking) .tack, .ruling.faded :global(.paper) { opacity: 0.35 }
.ruling.asked { box-shadow: 0 0 0 4px var(--brass) }

/* Cards cover most of a phone's screen, so a finger has to be able to scroll from one. */
:global(.tall) .ruling { touch-action: manipulation }

.bare-cloth { position: absolute; inset: 0 }

.in-hand {
  position: absolute;
  z-index: 3;
  inset: 0;
  width: 100%;
  height: 100%;
  fill: var(--filed);
  stroke: var(--filed);
  stroke-width: 5;
  stroke-linecap: round;
  stroke-linejoin: round;
  filter: drop-shadow(0 2px 2px #0009);
  pointer-events: none;
}
