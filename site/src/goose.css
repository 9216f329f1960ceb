.goose { display: block; width: 100%; height: auto; overflow: visible }
.goose :is(g, path, circle, text) { transition: all 0.6s cubic-bezier(0.4, 1.35, 0.5, 1) }

.halo { fill: #bcd9c4 }
.fallen .halo { fill: #efc3b4 }
.undecided .halo { fill: #d9ccf3 }

.bird, .floor { stroke: var(--ink); stroke-width: 2.5; stroke-linecap: round; stroke-linejoin: round }
.feathers { fill: #fff }
.wing { fill: none }
.beak { fill: #f5952f }
.eye { fill: var(--ink); stroke: none }

.jaw { transform-origin: 178px 98px }
.fallen .jaw { rotate: 24deg }

.brow { opacity: 0; transform-origin: 165px 78px }
.fallen .brow { opacity: 1; rotate: 24deg }
.undecided .brow { opacity: 1; rotate: -16deg; translate: 0 -2px }

.honk, .query { opacity: 0; font-weight: 700 }
.fallen .honk { opacity: 1; fill: var(--fallen); font-size: 19px }
.undecided .query { opacity: 1; fill: var(--undecided); font-size: 44px }

.hat { translate: 155px 69px; rotate: -10deg }
.fallen .hat { translate: 34px 227px; rotate: 0deg; scale: 0.72 }
.undecided .hat { translate: 116px 52px; rotate: -32deg; scale: 0.85 }

@media (prefers-reduced-motion: reduce) {
  .goose :is(g, path, circle, text) { transition: none }
}
