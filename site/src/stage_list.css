.milestones { padding: 0; list-style: none }

li {
  position: relative;
  display: flex;
  justify-content: space-between;
  align-items: baseline;
  gap: 0.5rem;
  margin: 0 0 0 0.4rem;
  padding: 0 0 0.75rem 1.1rem;
  border-left: 2px solid var(--border);
  color: var(--muted-foreground);
  line-height: 1.2;
}
li:last-child { border-color: transparent }
li:has(+ .reached) { border-color: var(--primary) }
li::before {
  content: "";
  position: absolute;
  top: 0;
  left: calc(-0.45rem - 1px);
  width: 0.9rem;
  height: 0.9rem;
  border: 2px solid var(--border);
  border-radius: 50%;
  background: var(--background);
}
small { flex: none; max-width: 55%; text-align: end }
.pace { white-space: nowrap }

.reached { color: var(--foreground) }
.reached::before { border-color: var(--primary); background: var(--primary) }
[aria-current] span { color: var(--primary-text); font-weight: 700 }
[aria-current]::before { box-shadow: 0 0 0 4px color-mix(in oklab, var(--primary) 25%, transparent) }
