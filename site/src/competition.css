.competition { display: grid; grid-template-columns: minmax(0, 1fr); gap: 0.5rem; scroll-margin-top: 1rem }
.story { margin: 0; font-size: 0.93rem }
.also-waiting { --fill: repeating-linear-gradient(135deg, #ee9f88 0 4px, var(--pale-red) 4px 6px) }

.sides { display: flex; justify-content: space-between; font-size: 0.8rem }
.flows { display: grid; grid-template-columns: 8.2rem minmax(0, 1fr) 10.2rem }

ul { position: relative; margin: 0; padding: 0; list-style: none }
li { position: absolute; inset-inline: 0; display: flex; gap: 0.5rem; margin: 0 }
.stock li { justify-content: end; text-align: end }

/* A name takes no height of its own, so it stays centered on a bar that's thinner than it is. */
.name { display: flex; flex-direction: column; align-self: center; justify-content: center; height: 0; font-size: 0.82rem; font-weight: 600; line-height: 1.25; white-space: nowrap }
small { color: var(--muted-foreground); font-size: 0.75rem; font-weight: 400 }
small .short { display: block }

.parts { flex: none; width: 0.9rem }
.parts > span { display: block; height: calc(var(--count) * var(--unit)); background: var(--fill) }

.flows svg { width: 100%; height: 100% }
path { fill: var(--fill); opacity: 0.4 }
path:hover, path:focus-visible { opacity: 0.75 }

/* An outline would be a box round several ribbons, so the focused one gets an edge of its own. */
path:focus { outline: none }
path:focus-visible { stroke: var(--foreground); stroke-width: 2px; vector-effect: non-scaling-stroke }

@media (max-width: 34rem) {
  .flows { grid-template-columns: 6.9rem minmax(0, 1fr) 8.6rem }
  .name { font-size: 0.75rem }
  small { font-size: 0.7rem }
  li { gap: 0.3rem }
  .parts { width: 0.6rem }
}
