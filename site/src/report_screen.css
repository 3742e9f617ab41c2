.own-gauge { gap: 2rem 3rem }
.stack { gap: .8rem }
h2 { font-size: 1.35rem }
