p { margin: 0; color: var(--muted-foreground) }
.key { margin-top: .8rem; font-size: .82rem }
.all-clear { color: inherit; font: 600 1.15rem var(--font-heading) }

ul { margin: 0; padding: 0; list-style: none }
li { display: flex; align-items: baseline; gap: .5rem; margin-top: .4rem; break-inside: avoid }
li .tag { flex: 0 0 2.9rem; text-align: center }
.runs { display: flex; flex-wrap: wrap; gap: .3rem }
.run { white-space: nowrap; font-variant-numeric: tabular-nums }
span.run { padding: 0 .4rem; border: 1px solid; border-radius: .3rem }

.other-trouble { margin-top: .8rem }
.other-trouble p { font-weight: 700; break-after: avoid }
.other-trouble li { flex-wrap: wrap; gap: .2rem .5rem }
.other-trouble b { font-weight: 500; overflow-wrap: anywhere }

@media screen {
  .all-clear { color: var(--fine) }
  .run, .other-trouble :is(p, b) { color: var(--amber) }
}

@media print {
  p { color: inherit; font-weight: 700 }
  li .tag { padding: 0; background: none; font-size: inherit; text-align: left }
}
