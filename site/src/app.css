.planner {
  display: grid;
  grid-template: auto minmax(20rem, 1fr) auto / minmax(0, 1fr) 22.5rem;
  height: 100dvh;
  background: var(--night);
}

