.headline {
  overflow: hidden; border-radius: calc(var(--radius) * 2);
  background: linear-gradient(160deg, #0d3553, #092238); color: #eef6fb;
}
.words { display: grid; gap: .4rem; padding: clamp(1.1rem, 3vw, 2rem); padding-bottom: 0 }
.words > * { margin-block: 0 }
h1 { font-size: clamp(1.6rem, 4vw, 2.4rem); line-height: 1.15; overflow-wrap: anywhere }
.when { color: var(--crest); font-size: clamp(1.1rem, 2.5vw, 1.4rem); font-weight: 600 }
.height { font-size: clamp(1.1rem, 2.5vw, 1.4rem) }

.tally { display: flex; flex-wrap: wrap; gap: .4rem; padding: .6rem 0 0; list-style: none }
.tally li { padding: .2rem .75rem; border-radius: 99px; background: var(--tone-wash); color: var(--tone) }

.strip { position: relative; display: flex; margin-top: 3.5rem; background: #14527c }
.swell { position: absolute; bottom: calc(100% - 1px); width: 200px; height: 40px; translate: -50%; fill: #14527c }
.stop { position: relative; display: flex; flex: 1; justify-content: center; min-width: 0; padding: 1rem .15rem .7rem }
.stop span { overflow: hidden; font-size: .85rem; text-overflow: ellipsis; white-space: nowrap }
.stop::before {
  content: ""; position: absolute; top: -8px; left: calc(50% - 8px); box-sizing: border-box;
  width: 16px; height: 16px; border: 2px solid var(--tone); border-radius: 50%;
  background: var(--tone); box-shadow: 0 0 0 3px #0a263e;
}
.stop.is-unknown::before { border-style: dashed; background: #0a263e }

/* Where the names don't fit side by side, they stand on end. */
.crowded .stop span { max-height: 5.5rem; writing-mode: vertical-rl }
@media (max-width: 44rem) {
  .stop span { max-height: 5.5rem; writing-mode: vertical-rl; font-size: .8rem }
  .swell { width: 130px; height: 26px }
  .strip { margin-top: 2.75rem }
}
