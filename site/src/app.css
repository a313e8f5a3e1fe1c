.planner {
  display: grid;
  grid-template: auto minmax(20rem, 1fr) auto / minmax(0, 1fr) 22.5rem;
  height: 100dvh;
  background: var(--night);
}

@media (max-width: 60rem) {
  .planner { grid-template: auto max(55vw, 17rem) auto auto / minmax(0, 1fr); height: auto }
}

@media print {
  .planner.covered { display: none }
}
