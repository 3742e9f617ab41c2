.course { list-style: none; padding: 0 }
.gauge { display: grid; gap: .75rem 1.5rem; align-items: center }
.gauge h2 { font-size: 1.15rem }
.gauge h2 small { font-weight: 400 }
.facts { color: var(--muted-foreground) }
.stretch {
  display: flex; align-items: center; gap: .5rem;
  margin-inline-start: 1.75rem; padding: .6rem .9rem;
  border-inline-start: 5px solid var(--water);
  color: var(--primary-text); font-weight: 600;
}
.buttons { --gap: .25rem }

@media (min-width: 60rem) {
  .gauge { grid-template-columns: 1fr 1fr auto }
}
