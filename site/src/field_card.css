.field-card { position: relative; display: flex; gap: 1rem; margin: 0; padding: 1rem }
.field-card:hover { border-color: var(--primary) }
.summary { display: grid; flex: 1; gap: 0.2rem; align-content: start; justify-items: start; min-width: 0; overflow-wrap: anywhere }
h3 { margin: 0 }
h3 a { color: inherit; text-decoration: none }
h3 a::after { content: ""; position: absolute; inset: 0 }
.stage { margin: 0.4rem 0 0; color: var(--primary-text); font-weight: 600 }

.bar { display: flex; gap: 2px; width: 100%; margin-block: 0.15rem }
.bar span { flex: 1; height: 0.4rem; border-radius: 2px; background: var(--border) }
.bar .reached { background: var(--primary) }
