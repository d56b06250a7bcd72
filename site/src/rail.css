figure { margin: 0; min-width: 0 }

ol {
  display: flex;
  gap: 0.6%;
  margin: 0;
  padding: 0;
  border-top: 3px solid #8fa7c9;
  list-style: none;
}

li { display: flex; flex: 1 1 0.6rem; flex-direction: column; align-items: center; min-width: 0; margin: 0 }
li > svg { width: 100%; margin-bottom: auto }
span { margin-top: 0.4rem; color: var(--night-muted); font-size: 0.75rem }
strong, small { color: inherit; font-size: clamp(0.7rem, 1.1vw, 0.85rem); line-height: 1.5 }
strong { color: var(--ember) }
figcaption { margin-top: 0.5rem; color: var(--night-muted); font-size: 0.75rem; text-align: end }

.hook { fill: none; stroke: #8fa7c9; stroke-width: 1.5 }
.unmet { fill: var(--ember) }
.met { fill: #dbe8f8 }
.seams { fill: none; stroke: var(--night); stroke-linecap: round; stroke-opacity: 0.45; stroke-width: 1.2 }

/* A size that nobody asked for mustn't look like one whose requests were all met. */
.unasked > svg { opacity: 0.25 }
.unasked .unmet { fill: none }
