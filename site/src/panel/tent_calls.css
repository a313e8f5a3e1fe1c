article { margin-top: 1.2rem; break-inside: avoid }
article :global(:is(table, th, td)) { min-width: 0 }
article :global(td) { vertical-align: baseline }
h3 { display: flex; flex-wrap: wrap; align-items: baseline; justify-content: space-between; gap: 0 .45rem; margin: 0; font-size: 1.1rem; break-after: avoid }
h3 span { overflow-wrap: anywhere }
h3 small { color: var(--muted-foreground); font: .78rem var(--font-sans); white-space: nowrap }
b { font-variant-numeric: tabular-nums }

/* The time goes beside its move where there's room, as on paper. */
.said { display: flex; flex-wrap: wrap; align-items: baseline }
.said b { flex: 0 1 6.5rem }
.said div { flex: 1 1 12rem; min-width: 0 }

@media screen {
  h3 span { color: var(--class) }
  .trouble { color: var(--amber) }
}

/* Paper may have no amber. */
@media print {
  .said :global(small.trouble) { font-weight: 700 }
  .said :global(small.trouble)::before { content: "Trouble: " }
}
