.file-bar { display: grid; grid-template-columns: minmax(0, 1fr); gap: 0.6rem; margin: 1rem var(--gutter); padding-block: 0.6rem; outline: none }
p { margin: 0 }

.faults, .warnings { display: grid; gap: 0.4rem; justify-items: start; padding: 0.75rem 1rem; border-radius: 8px; background: var(--pale-red); overflow-wrap: anywhere }
.warnings { background: var(--pale-amber) }
.faults ul { margin: 0; padding: 0; list-style: none }
.faults li { margin: 0.15rem 0 }

.guide { margin: 0; padding: 0; border: 0; font-size: 0.87rem }
.guide p { max-width: 48rem; margin-top: 0.5rem }
summary { width: fit-content; padding: 0 }
dl { display: grid; grid-template-columns: auto minmax(0, 1fr); gap: 0.15rem 1rem; margin: 0.5rem 0 0 }
dt { color: inherit; font-family: var(--font-mono, monospace); font-weight: 600 }
dt, dd { margin: 0 }

.way-back { font-size: 0.87rem }
.way-back button { max-width: 100%; height: auto; white-space: normal; overflow-wrap: anywhere }

.changes:has(p) { display: flex; flex-wrap: wrap; gap: 0.4rem 1rem; align-items: center; padding: 0.5rem 0.75rem; border-radius: 8px; background: #fbe3ad; color: #3d2b00; font-size: 0.87rem; overflow-wrap: anywhere }
.changes:not(:has(p)) { position: absolute }
