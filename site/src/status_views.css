.condition {
  display: inline-flex; align-items: center; gap: .35em;
  padding: .2em .7em; border: 1.5px solid transparent; border-radius: 99px;
  background: var(--tone-wash); color: var(--tone);
  font-size: .85rem; font-weight: 600; white-space: nowrap;
}
.condition.is-above { background: var(--tone); color: var(--background) }
.condition.is-unknown { border: 1.5px dashed var(--tone); background: none }

.latest p { margin: 0 }
.level { font-size: 1.45rem; font-variant-numeric: tabular-nums }
.silence { font-weight: 600 }
.trend { display: flex; gap: .35em }
.trend :global(svg) { flex: none; margin-top: .2em }
