figure { margin: 0; padding: 1rem }
.plot { position: relative; height: 15rem; border-bottom: 1px solid var(--muted-foreground) }
svg { position: absolute; width: 100%; height: 100%; overflow: visible }
polygon { fill: color-mix(in oklab, var(--primary) 15%, transparent) }
polyline { fill: none; stroke: var(--primary-text); stroke-width: 2.5; stroke-linejoin: round; vector-effect: non-scaling-stroke }

.level { position: absolute; inset-inline: 0; border-top: 1px dashed color-mix(in oklab, var(--foreground) 25%, transparent) }
.level span { position: absolute; bottom: 0; color: var(--muted-foreground); font-size: 0.78rem }

.dot { display: inline-block; width: 0.7rem; height: 0.7rem; border-radius: 50% }
.plot .dot { position: absolute; translate: -50% -50% }
.observed { background: var(--foreground) }
.missing { border: 2px solid var(--missing); background: var(--missing-soft) }

figcaption { display: flex; justify-content: space-between; margin-top: 0.4rem; color: var(--muted-foreground); font-size: 0.8rem }
.legend, .legend > span { display: flex; align-items: center; gap: 0.3rem }
.legend { gap: 1rem }
