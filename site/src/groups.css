.panel { display: flex; flex-direction: column; gap: 2px; padding-inline: 0.5rem }
.panel h2 { margin-bottom: 0.2rem }
h2, .hint { padding: 0 0.6rem }
.hint { margin-top: 0.3rem }

button { display: grid; grid-template-columns: 1fr auto; gap: 0 0.5rem; align-items: center; padding: 0.3rem 0.6rem; border-radius: 8px; text-align: start }
button:hover, button[aria-pressed="true"] { background: var(--wash) }
button[aria-pressed="true"] { box-shadow: inset 0 0 0 2px var(--foreground) }

.title { grid-column: 1 / -1; font-size: 0.9rem; font-weight: 600 }
small { min-width: 6.2rem; color: var(--muted-foreground); font-size: 0.75rem; text-align: end }

.bars { display: flex; height: 0.5rem }
.bars > span { width: calc(100% * var(--count) / var(--longest)); background: var(--fill); transition: width 0.3s }

@media (prefers-reduced-motion: reduce) {
  .bars > span { transition: none }
}

/* Above the charts on a narrow screen, the buttons go side by side to leave the charts in sight. */
@media (max-width: 52rem) {
  .panel { display: grid; grid-template-columns: repeat(auto-fill, minmax(9.5rem, 1fr)); padding-block: 0.6rem }
  h2, .hint { grid-column: 1 / -1 }
}
