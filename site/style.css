@import "stet/look";

@palette { color: #24569b }

:root {
  --font-heading: "Iowan Old Style", "Palatino Linotype", Georgia, "Liberation Serif", serif;
  --font-size: 15px;
  --gutter: max(1rem, 2vw, (100vw - 90rem) / 2);

  /* The masthead is a winter night in both light and dark mode. */
  --night: #12233f;
  --night-muted: #b2c3dc;
  --ember: #ff8f66;
}

html, body { margin: 0; background: light-dark(#f4f2ed, #0c1320) }

.masthead {
  padding-inline: var(--gutter);
  background: linear-gradient(var(--night), #1c3760);
  color: #f4f7fc;
  color-scheme: dark;
}

.top-bar { display: flex; flex-wrap: wrap; gap: 0.5rem 1.5rem; align-items: center; padding-block: 0.75rem }
.top-bar > button { border-color: #ffffff40; background: none; color: inherit }
.top-bar > button:hover { background: #ffffff1a }
.top-bar [role="tablist"] { border: 0; box-shadow: none }
.top-bar [role="tab"] { color: var(--night-muted) }
.top-bar [role="tab"][aria-selected="true"] { border-color: var(--ember); color: #fff }

.wordmark { display: flex; flex: 1; flex-wrap: wrap; gap: 0 0.75rem; align-items: baseline; margin: 0 }
.wordmark strong { font-family: var(--font-heading); font-size: 1.25rem; white-space: nowrap }
.wordmark span { color: var(--night-muted); font-size: 0.85rem }
