.site { --wall: #4a5d7e; --floor: #18243a; --roof: #25344f }
.site[data-kind="lawn"] { --wall: #2f6b54; --floor: #112d26; --roof: #47695f }
.site[data-kind="house"] { --wall: #303e56; --floor: #121b2a; --roof: #1a2538 }

.floor { fill: var(--floor); stroke: var(--wall); stroke-width: 1.5; transition: stroke .2s, filter .3s }
.roof { fill: var(--roof); stroke: var(--wall); stroke-width: 1.5; stroke-linejoin: round }
[data-kind="lawn"] .roof { stroke: #7da596; stroke-width: 1 }

.name { fill: var(--chalk); font: 600 18px var(--font-heading) }
.house-name { fill: var(--mist); font: 16px var(--font-heading); text-anchor: middle }

.site.lit { --wall: #8aa3cc; --floor: #1e2e4a }
.site.lit[data-kind="lawn"] { --wall: #5bb08c; --floor: #163a30 }
.site.lit[data-kind="house"] { --wall: #4a5d7e; --floor: #172338 }
.troubled .floor { stroke: var(--amber); stroke-width: 2.5; filter: drop-shadow(0 0 6px #ffb43acc) drop-shadow(0 0 22px #ffb43a88) }
.site.troubled .roof { stroke: var(--amber) }
.site.target .floor { stroke: white; stroke-width: 3 }

.call rect { fill: var(--night); stroke: var(--class) }
.call text { fill: var(--class); font-size: 13.5px; font-weight: 600; text-anchor: middle }
.call.hopeless { --class: var(--amber) }
