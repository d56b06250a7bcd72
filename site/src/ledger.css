.status.handed-over { gap: 0.2rem; padding: 0.1rem 0.55rem 0.1rem 0.35rem; border-radius: 1rem; background: var(--pale-sage); font-weight: 600 }
.status.handed-over::before { content: none }

.ledger { outline: none }

/* Both of its labels get the same width, so that a press doesn't move the columns. */
.handover { min-width: 6.25rem }

/* The notice of changes sticks to the foot of the window, and mustn't cover the focus. */
.handover { scroll-margin-bottom: 7rem }
