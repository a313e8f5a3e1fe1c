.resident { fill: var(--class); font-size: 17px; font-weight: 700; text-anchor: middle }
.count { fill: var(--mist); font-size: 13px; font-variant-numeric: tabular-nums; text-anchor: end }
.count.over { fill: var(--amber); font-weight: 700 }

.seat { fill: #ffffff17; transition: fill .2s }
.seat[data-class] { fill: var(--class) }
.seat.over { fill: var(--amber) }

.procession, .trail { pointer-events: none }
.procession { fill: var(--class); filter: drop-shadow(0 0 5px color-mix(in srgb, var(--class) 60%, transparent)) }
.cart path { stroke: var(--class); stroke-width: 2; stroke-linejoin: round; stroke-linecap: round }
.banner text { fill: var(--night); font-size: 14px; font-weight: 700; text-anchor: middle }
.stranded .banner path { fill: var(--amber) }

.trail { fill: none; stroke: var(--class); stroke-width: 2; stroke-dasharray: 7 7; stroke-linejoin: round; opacity: .25; transition: opacity .3s }
.trail.stranded { stroke: var(--amber) }
.trail.lit { opacity: .9 }

@media (prefers-reduced-motion: no-preference) {
  .trail.lit { animation: march .8s linear 15 }
}

@keyframes march { to { stroke-dashoffset: -14 } }
