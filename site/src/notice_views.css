.notice {
  --tone: var(--primary-text);
  display: grid; grid-template-columns: auto 1fr; gap: .8rem; padding: .9rem 1.1rem;
  border-radius: var(--radius); background: color-mix(in srgb, var(--tone) 9%, var(--background));
}
.kind-warning { --tone: var(--alarm) }
.notice > :global(svg) { width: 1.4rem; height: 1.4rem; color: var(--tone) }
.text { margin: 0; max-width: none; font-size: 1.05rem; white-space: pre-line; overflow-wrap: anywhere }
.kind-warning .text { font-weight: 600 }
small { color: var(--tone) }
