/* Blocks stand out by their rules and type, and not by a color or a fill, which may not print. */
.finder { margin-top: .6rem; padding: .5rem .8rem; border: 2px solid; break-inside: avoid }
ol { columns: 14rem; margin: .3rem 0 0; padding: 0; list-style: none }
li b { display: inline-block; min-width: 9.5rem; font-size: 1.05rem }

.fair, .block { margin-top: 1.2rem; break-inside: avoid }
.block { padding-top: .3rem; border-top: 5px solid }
h4 { display: flex; flex-wrap: wrap; align-items: baseline; justify-content: space-between; gap: 0 .5rem; margin: 0; font: 600 1.15rem var(--font-sans) }
h4 b { font-size: 1.6rem; white-space: nowrap }
h4 small { font-size: .9rem }
p { margin: .1rem 0 .2rem }
h4, p { break-after: avoid }

@media print {
  :is(.fair, .block) :global(td) { height: auto; padding-block: .2rem }
  :is(.fair, .block) :global(.warning) { color: inherit; font-weight: 700 }
}
