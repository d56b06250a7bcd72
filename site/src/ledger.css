.status.handed-over { gap: 0.2rem; padding: 0.1rem 0.55rem 0.1rem 0.35rem; border-radius: 1rem; background: var(--pale-sage); font-weight: 600 }
.status.handed-over::before { content: none }

.ledger { outline: none }

/* Both of its labels get the same width, so that a press doesn't move the columns. */
.handover { min-width: 6.25rem }

/* Above the table, the notices would move the rows under the pointer as they came and went. */
.notices { position: sticky; z-index: 3; bottom: 0.5rem; display: grid; gap: 0.3rem }

:is(.notices, .put-back, .hidden-requests):not(:has(:global(p))) { position: absolute }
.hidden-requests { display: grid; gap: 0.3rem }
.put-back:has(p), .hidden-requests > div { display: flex; flex-wrap: wrap; gap: 0.4rem 1rem; align-items: center; padding: 0.5rem 0.75rem; border-radius: 8px; background: var(--pale-sage); font-size: 0.87rem; overflow-wrap: anywhere }
p { margin: 0 }

/* The notices stick to the foot of the window, and mustn't cover the focus or a row that's sought. */
.handover, .request, .hidden-requests button { scroll-margin-bottom: var(--notices-height, 7rem) }
.ledger:has(.put-back p) { --notices-height: 14rem }
