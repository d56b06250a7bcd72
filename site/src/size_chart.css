.size-chart { --label: 1.2rem; margin-block: 0.25rem }

button, .axis {
  display: grid;
  grid-template-columns: minmax(0, 1fr);
  grid-template-rows:
    calc(var(--above) * var(--unit) + var(--label)) 1.6rem calc(var(--below) * var(--unit) + var(--label));
  gap: 0;
}

button { align-items: stretch; padding: 0 12%; border-radius: 6px; text-align: center }
button:hover, button[aria-pressed="true"] { background: var(--wash) }
button[aria-pressed="true"] .size { background: var(--foreground); color: var(--background) }

.axis { align-items: center; color: var(--muted-foreground); font-size: 0.75rem }
.size { align-self: center; margin-inline: -10%; border-radius: 4px; font-size: 0.8rem; font-weight: 600; line-height: 1.25rem }
.count { align-self: center; margin: 2px 0; padding: 0 3px; border-radius: 3px; background: var(--card); font-size: 0.75rem; line-height: 1.2 }
.count:empty { display: none }

.half { position: relative; display: flex; flex-direction: column }
.above { flex-direction: column-reverse }

.bar, .outline { height: calc(var(--count) * var(--unit)); transition: height 0.3s }
.bar, .count { position: relative; flex: none }
.bar { background: var(--fill) }
.outline { position: absolute; inset-inline: 0; border: 1px dashed var(--faint-line) }

@media (prefers-reduced-motion: reduce) {
  .bar, .outline { transition: none }
}

@media (max-width: 34rem) {
  .axis, .size, .count { font-size: 0.68rem }
  .count { padding: 0 1px }
}
