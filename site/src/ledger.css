.status.handed-over { gap: 0.2rem; padding: 0.1rem 0.55rem 0.1rem 0.35rem; border-radius: 1rem; background: var(--pale-sage); font-weight: 600 }
.status.handed-over::before { content: none }

.ledger { outline: none }

/* Above the table, the notices would move the rows under the pointer as they came and went. */
.notices { position: sticky; z-index: 3; bottom: 0.5rem; display: grid; gap: 0.3rem }
.notices:not(:has(:global(p))) { position: absolute }

/* The notices stick to the foot of the window, and mustn't cover the focus or a row that's sought. */
.request, .ledger :global(:is(.handover, .hidden-requests button)) { scroll-margin-bottom: var(--notices-height, 7rem) }
.ledger:has(:global(.put-back p)) { --notices-height: 14rem }
