.heading { display: flex; flex-wrap: wrap; justify-content: space-between; align-items: baseline; gap: .5rem 1rem; margin-top: 2rem }

/* The river runs down the left of the list, with a dot for each gauge. */
.stations { position: relative; display: grid; gap: .6rem; padding: 0 0 0 1.6rem; list-style: none }
.stations::before {
  content: ""; position: absolute; inset: 1.5rem auto 0 .3rem; width: 6px; border-radius: 3px;
  background: linear-gradient(var(--water) 92%, transparent);
}
.station { position: relative; display: grid; gap: .6rem 1.5rem; padding: .9rem 1.1rem }
.station::before {
  content: ""; position: absolute; top: 1.15rem; left: calc(-1.3rem - 7px); box-sizing: border-box;
  width: 18px; height: 18px; border: 2px solid var(--tone); border-radius: 50%;
  background: var(--tone); box-shadow: 0 0 0 3px var(--background);
}
.station.is-unknown::before { border-style: dashed; background: var(--background) }
.station.is-unknown {
  background-image: repeating-linear-gradient(-45deg, transparent 0 9px, color-mix(in srgb, var(--tone) 6%, transparent) 9px 18px);
}
.station.is-above { border-color: color-mix(in srgb, var(--tone) 45%, transparent) }

.name { display: flex; justify-content: space-between; align-items: start; gap: .4rem }
.name h3 { margin: 0; font-size: 1.15rem; overflow-wrap: anywhere }
.name a { color: inherit; text-decoration: none }
.name a::after { content: ""; position: absolute; inset: 0 } /* The whole row is the link. */
.station:hover { border-color: var(--tone) }

@media (min-width: 60rem) {
  .station { grid-template-columns: 9.5rem 1.05fr 1fr 1.2fr; align-items: center }
  .name { flex-direction: column }
}
