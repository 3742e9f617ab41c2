.calls { display: grid; gap: .75rem; padding: 0; list-style: none }
.call { --tone: var(--muted-foreground); display: grid; grid-template-columns: auto 1fr; gap: 1rem }
.urgency-peak_and_silent { --tone: var(--alarm); border-color: var(--tone) }
.urgency-high_and_silent { --tone: var(--caution) }
.urgency-peak_near { --tone: var(--crest) }

.place {
  display: grid; place-items: center; width: 2.1rem; height: 2.1rem; border-radius: 50%;
  background: var(--tone); color: var(--background); font-weight: 700;
}
.why { display: grid; gap: .5rem; align-content: start }
.why > * { margin: 0 }
h2 { font-size: 1.35rem; line-height: 2.1rem }
h2 a { color: inherit; text-decoration: none }
.why .reason { margin-top: -.4rem; color: var(--tone); font-weight: 600 }

.who { display: grid; grid-column: 1 / -1; gap: .75rem; align-content: start }
.who > * { margin: 0 }
.contact {
  display: flex; flex-wrap: wrap; align-items: center; justify-content: space-between; gap: .5rem 1rem;
  padding-bottom: .75rem; border-bottom: 1px solid var(--border);
}
.outcome { display: flex; flex-wrap: wrap; align-items: center; gap: .25rem; width: 100% }
.last-call { flex: 1 1 12rem }
.dial { font-variant-numeric: tabular-nums }
.call:first-child .dial { border-color: transparent; background: var(--primary); color: var(--primary-foreground) }
.enter { justify-self: start }

@media (min-width: 52rem) {
  .call { grid-template-columns: auto 1fr 1fr }
  .who { grid-column: auto }
}
