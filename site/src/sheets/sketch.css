figure { max-width: 38rem; margin: 1rem auto 0; text-align: center; break-inside: avoid }
svg { width: 100% }
line, rect { fill: none; stroke: #8793a5; stroke-width: 2 }
.stairs { stroke-width: 14; stroke-dasharray: 2 7 }
polyline { fill: none; stroke: #3d8be0; stroke-width: 10; stroke-linejoin: round }
text { fill: currentColor; font-size: 18px; text-anchor: middle }
