.stages { gap: 0; max-height: min(22rem, 42dvh); overflow-y: auto; padding: 0.25rem; border: 1px solid var(--border); border-radius: var(--radius) }
.stages label { padding: 0.4rem 0.6rem; border-radius: calc(var(--radius) - 0.2rem); cursor: pointer }
.stages label:has(:checked) { background: var(--accent) }
