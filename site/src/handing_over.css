/* Both of its labels get the same width, so that a press doesn't move the columns. */
.handover { min-width: 6.25rem }
