.ruling, .knob { min-width: 0; min-height: 0; padding: 0; border: 0; background: none; cursor: grab }
.ruling:focus-visible, .knob:focus-visible { outline: 3px solid #fff; outline-offset: 3px }

.ruling { display: block; border-radius: 4px; transition: scale 0.15s, opacity 0.15s, box-shadow 0.15s }
.ruling.open { cursor: crosshair }
.ruling.barred { opacity: 0.55; cursor: not-allowed }
.ruling[aria-pressed="true"] { scale: 1.05; box-shadow: 0 0 0 4px var(--brass), 0 0 24px 4px #e9c46a99 }

@media (hover: hover) {
  .ruling:not(.barred):hover { scale: 1.04 }
  .ruling.open:hover { box-shadow: 0 0 0 4px var(--biting) }
}

/* A knob is a brass tack, inside a larger button that's easier to hit. */
.knob {
  display: grid;
  place-items: center;
  width: max(28px, calc(36 * var(--unit)));
  height: max(28px, calc(36 * var(--unit)));
  border-radius: 50%;
}

.knob::before {
  content: "";
  width: max(12px, calc(16 * var(--unit)));
  aspect-ratio: 1;
  border-radius: 50%;
  background: radial-gradient(circle at 35% 30%, #fff3c9, var(--brass) 45%, #9b7523);
  box-shadow: 0 1px 3px #000a;
  transition: scale 0.15s;
}

.knob.filed::before { background: radial-gradient(circle at 35% 30%, #e5f8ff, #62c4f0 45%, #1f6f9b) }
.knob:hover::before, .knob[aria-pressed="true"]::before { scale: 1.45 }
