.parties { margin-bottom: 1rem }
.parties :global(table) { width: 100%; min-width: 0; table-layout: fixed }
.parties :global(:is(th, td)) { padding-inline: .2rem }
input { width: 100%; min-width: 0; font-variant-numeric: tabular-nums }
p { margin: .4rem 0; color: var(--mist); font-size: .85rem }
b { color: var(--chalk) }
