/* A volunteer types this outdoors, on a phone. */
.level { font-size: 1.6rem; font-weight: 600; height: 3.25rem }
.segmented { justify-self: start }
