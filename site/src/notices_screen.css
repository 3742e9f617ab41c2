textarea { min-height: 7rem }
.ended { filter: grayscale(1) }
button.end { background: var(--background) }
