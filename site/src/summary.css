.chosen { display: flex; flex-wrap: wrap; gap: 0.4rem; align-items: center; min-height: 2rem; outline: none }
.chosen h2 { margin-inline-end: auto }
.filter-chip { border-radius: 1rem; background: var(--foreground); color: var(--background) }

.totals {
  display: grid;
  grid-template-columns: repeat(4, minmax(0, 1fr));
  gap: 0.75rem;
  margin: 0.25rem 0 0.75rem;
  padding-bottom: 0.6rem;
  border-bottom: 1px solid var(--border);
}

.totals > div { display: block }
dt { color: var(--muted-foreground); font-size: 0.8rem }
dd { margin: 0 }
.figure { font-size: 1.6rem; font-weight: 600; line-height: 1.15 }

@media (max-width: 34rem) {
  .chosen h2 { flex-basis: 100% }
  .totals { gap: 0.4rem }
}
