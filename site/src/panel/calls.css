p { margin: 0 0 .7rem; color: var(--mist) }
p b { color: var(--chalk) }
small { display: block; font-size: .8rem; line-height: 1.35 }
.time { font-size: 1.1rem; font-variant-numeric: tabular-nums }
.tent, .cuts { overflow-wrap: anywhere }

@media screen {
  .tent { color: var(--class) }
  .trouble { color: var(--amber) }
}
