.outlook { display: grid; gap: .1rem }
.outlook strong { color: var(--crest) }
