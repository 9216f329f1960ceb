.rulebook { width: min(40rem, 100vw - 1.5rem); max-width: none; line-height: 1.35 }

header { display: flex; align-items: center; justify-content: space-between }
h2 { margin: 0; font-size: 1.7rem }
h3 { font-size: 1.15rem }

.law { display: grid; gap: 0.35rem; padding: 0; list-style: none }
.law li { display: flex; align-items: center; gap: 0.6rem; margin: 0; line-height: 1.15 }
.law svg { flex: none; width: 3.25rem; border-radius: 4px; background: var(--baize); stroke-linecap: round; stroke-linejoin: round }
.law path { stroke: currentColor; stroke-width: 3; fill: currentColor }

.stands b { color: var(--stands) }
.stands svg { color: var(--biting); fill: var(--paper) }

.fallen b { color: var(--fallen) }
.fallen svg { color: var(--spent); fill: #b9b7a2 }
.fallen svg path { fill: none; stroke-width: 1.5 }
.fallen .shaft { stroke-dasharray: 4 4 }

.undecided b { color: var(--undecided) }
.undecided svg { color: var(--doubtful); fill: #e7dcfa }
.undecided .shaft { stroke-dasharray: 0.1 6 }
