.planner {
  display: grid;
  grid-template: auto minmax(20rem, 1fr) auto / minmax(0, 1fr) 22.5rem;
  height: 100dvh;
  background: var(--night);
}

header {
  grid-column: 1 / -1;
  display: flex;
  align-items: center;
  gap: .4rem 1rem;
  min-height: 3.1rem;
  padding: .4rem 1rem;
  border-bottom: 1px solid var(--rule);
  background: var(--panel);
}

h1 { display: flex; align-items: center; gap: .5rem; margin: 0; font-size: 1.35rem; white-space: nowrap }
h1 :global(svg) { color: var(--rain) }
header p { margin: 0; color: var(--mist) }
