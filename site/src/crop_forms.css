.stage { display: grid; grid-template-columns: minmax(0, 3fr) 7rem minmax(0, 5fr) 4.75rem; gap: 0.5rem; align-items: start }
.stage:not(.headings) { margin-top: -0.5rem }
.stage input { width: 100% }
.headings { font-weight: 500 }
.signs:last-child { grid-column: 3 / -1 }
.tools { display: flex }

@media (max-width: 44rem) {
  .stage { grid-template-columns: minmax(0, 1fr) 6rem }
  .stage:not(.headings) { padding-bottom: 0.75rem; border-bottom: 1px solid var(--border) }
  .signs:last-child { grid-column: 1 / -1 }
}
