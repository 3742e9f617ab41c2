textarea { min-height: 7rem }
.ended { filter: grayscale(1) }
