header {
  grid-column: 1 / -1;
  display: flex;
  flex-wrap: wrap;
  align-items: center;
  gap: .4rem 1rem;
  min-height: 3.1rem;
  padding: .4rem 1rem;
  border-bottom: 1px solid var(--rule);
  background: var(--panel);
}

h1 { display: flex; align-items: center; gap: .5rem; margin: 0; font-size: 1.35rem; white-space: nowrap }
h1 :global(svg) { color: var(--rain) }
label { display: flex; align-items: center; gap: .5rem; color: var(--mist); font-weight: 400; white-space: nowrap }
select { width: auto }
.tools { display: flex; align-items: center; gap: .3rem; margin-left: auto }

@media (max-width: 40rem) {
  header { justify-content: space-between; gap: .4rem; padding-inline: .6rem }
  h1 { font-size: 1.15rem }
  .tools { display: contents }
  .tools > button:not(.ghost) { flex: 40% }
}
