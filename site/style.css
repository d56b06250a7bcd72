@import "stet/look";

@palette { color: #24569b; gray: cool }

:root {
  --font-heading: "Iowan Old Style", "Palatino Linotype", Georgia, "Liberation Serif", serif;
  --font-size: 15px;
  --gutter: max(1rem, 2vw, (100vw - 90rem) / 2);

  --paper: #f4f2ed;
  --poster: #fcf4e6;
  --wash: #12233f0d;
  --faint-line: #12233f40;
  --blue: #24569b;
  --pale-blue: #84aee0;
  --red: #c53c1e;
  --pale-red: #fadfd6;
  --red-text: #b03018;
  --amber: #e5a72e;
  --pale-amber: #fbe3ad;
  --sage: #b4c4c0;
  --pale-sage: #dbe5e2;

  /* The masthead is a winter night in both light and dark mode. */
  --night: #12233f;
  --night-muted: #b2c3dc;
  --ember: #ff8f66;
}

@media (prefers-color-scheme: dark) {
  :root {
    --paper: #0c1320;
    --card: #151e2e;
    --background: #151e2e;
    --poster: #202c42;
    --wash: #ffffff12;
    --faint-line: #ffffff38;
    --blue: #4379c7;
    --pale-blue: #a9c9f0;
    --pale-red: #46231c;
    --red-text: #ff9673;
    --pale-amber: #453613;
    --sage: #566a69;
    --pale-sage: #2b3a3b;
  }
}

html, body { margin: 0; background: var(--paper) }

.masthead {
  padding-inline: var(--gutter);
  background: linear-gradient(var(--night), #1c3760);
  color: #f4f7fc;
  color-scheme: dark;
}

.top-bar { display: flex; flex-wrap: wrap; gap: 0.5rem 1.5rem; align-items: center; padding-block: 0.75rem }
.top-bar > button { border-color: #ffffff40; background: none; color: inherit }
.top-bar > button:hover { background: #ffffff1a }
.top-bar [role="tablist"] { border: 0; box-shadow: none }
.top-bar [role="tab"] { color: var(--night-muted) }
.top-bar [role="tab"][aria-selected="true"] { border-color: var(--ember); color: #fff }

.wordmark { display: flex; flex: 1; flex-wrap: wrap; gap: 0 0.75rem; align-items: baseline; margin: 0 }
.wordmark strong { font-family: var(--font-heading); font-size: 1.25rem; white-space: nowrap }
.wordmark span { color: var(--night-muted); font-size: 0.85rem; overflow-wrap: anywhere }

.dashboard {
  display: grid;
  grid-template-columns: 14.5rem minmax(0, 1fr) 20rem;
  gap: 1rem;
  align-items: start;
  padding: 0 var(--gutter) 2rem;
}

.ledger { display: grid; grid-column: 1 / -1; grid-template-columns: minmax(0, 1fr); gap: 0.6rem }
.pile { display: grid; grid-template-columns: minmax(0, 1fr); gap: 1rem }

.panel { min-width: 0; padding: 0.9rem 1.1rem; border: 1px solid var(--border); border-radius: 12px; background: var(--card) }
.panel h2 { margin-block: 0; font-size: 1.2rem }
.hint { margin: 0; color: var(--muted-foreground); font-size: 0.8rem }
.short { color: var(--red-text) }

/* Every chart gives these states the same fills. Waiting is striped, so it doesn't rely on color. */
.matched { --fill: var(--blue) }
.size-up { --fill: var(--pale-blue) }
.waiting { --fill: repeating-linear-gradient(135deg, var(--red) 0 4px, #ee8467 4px 6px) }
.elsewhere { --fill: var(--amber) }
.spare { --fill: var(--sage) }

.legend { display: flex; flex-wrap: wrap; gap: 0.1rem 0.9rem; margin: 0; font-size: 0.8rem }
.key::before { display: inline-block; width: 0.7rem; height: 0.7rem; margin-inline-end: 0.3rem; border-radius: 2px; background: var(--fill); content: "" }

/* The size chart and the shortages under it share their columns. */
.by-size { display: grid; grid-template-columns: 3.2rem repeat(11, minmax(0, 1fr)); gap: 2px }

/* Figures with commas need wider columns than a phone has room for, so then a chart scrolls. */
.by-size.thousands, .by-size:has(.thousands) { grid-template-columns: 3.2rem repeat(11, minmax(2.75rem, 1fr)); overflow-x: auto; padding: 4px }

/* A sentence with a button that acts on it. */
.offer { display: flex; flex-wrap: wrap; gap: 0.4rem 1rem; align-items: center; padding: 0.5rem 0.75rem; border-radius: 8px; background: var(--pale-sage); font-size: 0.87rem; overflow-wrap: anywhere }
.offer p { margin: 0 }

.all-met { display: flex; gap: 0.5rem; margin: 0; padding: 1rem; border-radius: 8px; background: var(--pale-sage) }
.all-met svg { flex: none; margin-top: 0.2rem }

.method { display: grid; grid-template-columns: repeat(auto-fit, minmax(16rem, 1fr)); gap: 1rem 2.5rem; padding: 0 var(--gutter) 2.5rem }
.method h2 { margin: 0; font-size: 0.95rem }
.method p { margin: 0.2rem 0 0; color: var(--muted-foreground); font-size: 0.87rem }

/* In the other corner, a toast would cover the buttons that bring it up. */
.toasts { --toasts-inset: auto auto 1rem 1rem }

/* With its buttons, the table is too wide for a tablet. So it's tightened, and then made narrow
   enough to turn into cards, which keep a garment and its button in view together. */
@media (min-width: 64rem) and (max-width: 76rem) {
  .ledger .has-buttons :is(th, td):not(:first-child) { padding-inline-start: 0 }
}

.ledger .in-pane { max-width: 34rem }

/* The filters stay in reach beside the competition, if the window is tall enough for them.
   Their track is as tall as their row, and stops them from sliding on over the rows below. */
@media (min-width: 52.01rem) and (min-height: 44rem) {
  .track { align-self: stretch }
  .groups { position: sticky; top: 1rem }
}

@media (max-width: 74rem) {
  .dashboard { grid-template-columns: 14.5rem minmax(0, 1fr) }
  .asks { grid-column: 1 / -1; grid-template-columns: minmax(0, 3fr) minmax(0, 2fr); align-items: start }
}

@media (max-width: 52rem) {
  .dashboard, .asks { grid-template-columns: minmax(0, 1fr) }
  .wordmark { flex-direction: column }
  .top-bar [role="tablist"] { order: 1; flex-basis: 100% }
}

@media (max-width: 34rem) {
  :root { --gutter: 0.6rem }
  .masthead, .method { padding-inline: 1rem }
  .panel { padding-inline: 0.7rem }
  .by-size { grid-template-columns: 2.6rem repeat(11, minmax(0, 1fr)); gap: 2px 1px }
}
