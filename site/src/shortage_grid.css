.shortages { margin-block: 0.4rem 0.9rem; align-items: center }
a { margin-inline-start: auto }
.lacking { --fill: var(--red) }
.level { color: var(--muted-foreground); font-size: 0.75rem; white-space: nowrap }
.size { font-size: 0.8rem; font-weight: 600; text-align: center }

button {
  display: block;
  height: 1.9rem;
  padding: 0;
  border-radius: 5px;
  background: var(--wash);
  color: var(--muted-foreground);
  font-size: 0.8rem;
  text-align: center;
}

.has-spare { background: var(--pale-sage); color: var(--foreground) }

.has-waiting {
  background: var(--red);
  color: #fff;
  font-size: 0.95rem;
  font-weight: 700;
}

.left-out { background: var(--wash); color: var(--muted-foreground) }
.left-out.has-waiting { background: var(--pale-red); color: var(--red-text) }
button:hover { box-shadow: inset 0 0 0 2px var(--faint-line) }
button[aria-pressed="true"] { position: relative; box-shadow: 0 0 0 2px var(--card), 0 0 0 4px var(--foreground) }

@media (max-width: 34rem) {
  button, .level, .size { font-size: 0.68rem }
  .has-waiting { font-size: 0.85rem }
  a { margin-inline-start: 0 }
}
