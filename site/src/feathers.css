.feathers { display: inline-flex; color: #2b211838 }
.feathers span { display: flex }
.feathers :global(svg) { width: 1.25em; height: 1.25em }
.earned { color: #7d5a0c }
.earned :global(svg) { fill: var(--brass) }
