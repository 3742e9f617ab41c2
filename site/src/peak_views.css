.outlook p { margin: 0 }
.outlook strong { color: var(--crest) }
