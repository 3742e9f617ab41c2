.outlook p { margin: 0 }
.outlook strong { color: var(--crest) }
.outlook .another { margin-top: .4rem }

.estimate { display: flex; gap: .35em; margin: 0 }
.estimate :global(svg) { flex: none; margin-top: .2em }
.dangerous { color: var(--alarm); font-weight: 700 }
.behind { color: var(--caution) }
