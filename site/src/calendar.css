.calendar { display: grid; grid-template-columns: repeat(7, minmax(0, 1fr)); gap: 0.4rem; padding: 0; list-style: none }
.calendar > li { margin: 0 }
.weekday { padding-inline: 0.6rem; color: var(--muted-foreground); font-size: 0.8rem }

.day {
  position: relative;
  display: flex;
  flex-direction: column;
  justify-content: space-between;
  min-height: 5.25rem;
  padding: 0.45rem 0.6rem;
  border: 1px solid var(--border);
  border-radius: var(--radius);
  background: var(--card);
}
.day[aria-current] { border-color: var(--primary); box-shadow: 0 0 0 1px var(--primary) }
.day.missing { border: 1px dashed var(--missing); background: var(--missing-soft); color: var(--missing) }
.day.future { background: none; color: var(--muted-foreground) }
.day > button { position: absolute; inset: 0; width: 100%; height: 100%; border-radius: inherit }
.day > button:hover { background: none; box-shadow: 0 0 0 2px var(--primary) }

.date, .absent { font-size: 0.85rem }
.reading strong { font-size: 1.2rem }

@media (max-width: 44rem) {
  .calendar { gap: 0.15rem }
  .day, .weekday { padding: 0.2rem 0; text-align: center }
  .day { min-height: 4.25rem }
  .reading { display: grid; font-size: 0.75rem }
  .reading strong { font-size: 0.9rem }
  .absent { font-size: 0.68rem }
}
