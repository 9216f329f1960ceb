.rulebook { width: min(40rem, 100vw - 1.5rem); max-width: none; line-height: 1.35 }

header { display: flex; align-items: center; justify-content: space-between }
h2 { margin: 0; font-size: 1.7rem }
h3 { font-size: 1.15rem }

.law, .knobs { display: grid; gap: 0.35rem; padding: 0; list-style: none }
:is(.law, .knobs) li { display: flex; align-items: center; gap: 0.6rem; margin: 0; line-height: 1.15 }
:is(.law, .knobs) svg { flex: none; width: 5rem; border-radius: 4px; background: var(--baize); stroke-linecap: round; stroke-linejoin: round }
.rulebook .law svg { width: 6.5rem }
.knobs svg { width: 3.25rem }

.stands { --tone: var(--stands) }
.fallen { --tone: var(--fallen) }
.undecided { --tone: var(--undecided) }
.law b { color: var(--tone) }

.slip { fill: var(--paper) }
.slip path { stroke: var(--faint-ink); stroke-width: 1.5 }
.slip .mark { fill: var(--tone) }
.fallen .slip { fill: var(--fallen-paper); rotate: -9deg }
.undecided .slip { fill: var(--undecided-paper); rotate: 4deg }

.shot { color: var(--biting); fill: currentColor; stroke: currentColor; stroke-width: 3 }
.shot.fallen { color: var(--spent); fill: none; stroke-width: 1.5 }
.shot.fallen .shaft { stroke-dasharray: 4 4 }
.shot.undecided { color: var(--doubtful) }
.shot.undecided .shaft { stroke-dasharray: 0.1 6 }
