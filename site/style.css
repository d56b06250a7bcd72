@import "stet/look";

@palette { color: #24569b }

:root {
  --font-heading: "Iowan Old Style", "Palatino Linotype", Georgia, "Liberation Serif", serif;
  --font-size: 15px;
  --gutter: max(1rem, 2vw, (100vw - 90rem) / 2);

  --blue: light-dark(#24569b, #4f88d6);
  --red: #cf3f21;
  --amber: #e5a72e;
  --short-text: light-dark(#b8341a, #ff9673);
  --wash: light-dark(#12233f0d, #ffffff12);

  /* The masthead is a winter night in both light and dark mode. */
  --night: #12233f;
  --night-muted: #b2c3dc;
  --ember: #ff8f66;
}

html, body { margin: 0; background: light-dark(#f4f2ed, #0c1320) }

.masthead {
  padding-inline: var(--gutter);
  background: linear-gradient(var(--night), #1c3760);
  color: #f4f7fc;
  color-scheme: dark;
}

.top-bar { display: flex; flex-wrap: wrap; gap: 0.5rem 1.5rem; align-items: center; padding-block: 0.75rem }
.top-bar > button { border-color: #ffffff40; background: none; color: inherit }
.top-bar > button:hover { background: #ffffff1a }
.top-bar [role="tablist"] { border: 0; box-shadow: none }
.top-bar [role="tab"] { color: var(--night-muted) }
.top-bar [role="tab"][aria-selected="true"] { border-color: var(--ember); color: #fff }

.wordmark { display: flex; flex: 1; flex-wrap: wrap; gap: 0 0.75rem; align-items: baseline; margin: 0 }
.wordmark strong { font-family: var(--font-heading); font-size: 1.25rem; white-space: nowrap }
.wordmark span { color: var(--night-muted); font-size: 0.85rem }

.dashboard { padding: 1rem var(--gutter) 2rem }

.panel { min-width: 0; padding: 0.9rem 1.1rem; border: 1px solid var(--border); border-radius: 12px; background: var(--card) }
.panel h2 { margin-block: 0; font-size: 1.2rem }
.hint { margin: 0; color: var(--muted-foreground); font-size: 0.8rem }
.short { color: var(--short-text) }

/* Every chart gives these states the same fills. Waiting is striped, so it doesn't rely on color. */
.matched { --fill: var(--blue) }
.size-up { --fill: light-dark(#84aee0, #a9c9f0) }
.waiting { --fill: repeating-linear-gradient(135deg, var(--red) 0 4px, #ee8467 4px 6px) }
.elsewhere { --fill: var(--amber) }
.spare { --fill: light-dark(#b4c4c0, #566a69) }

.legend { display: flex; flex-wrap: wrap; gap: 0.1rem 0.9rem; margin: 0; font-size: 0.8rem }
.key::before { display: inline-block; width: 0.7rem; height: 0.7rem; margin-inline-end: 0.3rem; border-radius: 2px; background: var(--fill); content: "" }

/* The size chart and the shortages under it share their columns. */
.by-size { display: grid; grid-template-columns: 3.2rem repeat(11, minmax(0, 1fr)); gap: 2px }
