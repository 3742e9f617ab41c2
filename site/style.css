@import "stet/look";

/* The build works out the page's colors from this river blue. */
@palette { color: #0b6291 }

.sign-in { width: 100%; max-width: 24rem; margin-inline: auto }
.signed-out { visibility: hidden }
.sign-in-again { width: 26rem; border: 0; background: none; box-shadow: none }
.sign-in-again[open] { display: grid; gap: 1rem }
.sign-in-again > .row { order: -1 }
.sign-in-again::backdrop { background: var(--background) }
fieldset[name=code] { display: contents }
.slim { max-width: 32rem }

:root {
  --font-size: 15px;
  --water: light-dark(#7db9dd, #2f6f96);
  --crest: light-dark(#6d3bc0, #c5a8ff);
  --caution: light-dark(#a85c00, #f3b651);
  --alarm: light-dark(#b9231c, #ff8f86);
}

.pair { display: grid; grid-template-columns: 1fr 1fr; gap: 1rem; align-items: start }

/* A condition's color. None is green, since none means safe. */
.is-unknown { --tone: light-dark(#596270, #a9b1bd) }
.is-below { --tone: light-dark(#0b6291, #7cc4ee) }
.is-near { --tone: var(--caution) }
.is-above { --tone: var(--alarm) }
.is-unknown, .is-below, .is-near, .is-above { --tone-wash: color-mix(in srgb, var(--tone) 12%, transparent) }
