.headline {
  display: grid;
  grid-template-columns: minmax(0, 1fr) minmax(0, 1fr);
  gap: 1.5rem 2.5rem;
  align-items: center;
  padding-block: 1rem 1.25rem;
}

h1 { margin: 0; color: inherit; font-size: clamp(1.6rem, 2.5vw, 2.3rem); font-weight: 600; line-height: 1.15 }
em { display: block; color: var(--ember); font-style: normal }
hgroup { display: grid; gap: 0.75rem; justify-items: start }
p { margin: 0; color: var(--night-muted) }

@media (max-width: 52rem) {
  .headline { grid-template-columns: minmax(0, 1fr) }
}
