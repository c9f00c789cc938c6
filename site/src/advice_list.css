.tips { display: grid; gap: 0.9rem; padding: 0; list-style: none }
.tips:empty { display: none }
.done { margin-top: 0.75rem }

.tip { display: grid; grid-template-columns: auto minmax(0, 1fr); gap: 0.6rem 0.8rem; align-items: center; margin: 0; padding: 1rem; overflow-wrap: anywhere }
.tip > :global(p), .tip > ul { grid-column: 1 / -1; margin: 0 }
.tip > ul { padding: 0; list-style: none }
.tip > ul > li { flex-wrap: nowrap; margin: 0; padding-block: 0.5rem; border-top: 1px solid var(--border) }
.tip > ul > li:last-child { padding-bottom: 0 }
.tip a { font-weight: 600 }
.tip button { flex: none }
.urgent .topic { background: color-mix(in oklab, var(--destructive) 12%, transparent); color: var(--destructive) }

.topic {
  display: grid;
  place-items: center;
  width: 2.5rem;
  height: 2.5rem;
  border-radius: 50%;
  background: color-mix(in oklab, var(--primary) 14%, transparent);
  color: var(--primary-text);
}
