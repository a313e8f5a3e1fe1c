.contour { fill: #8fb7a406; stroke: #8fb7a41c }
.lake { fill: #0d2540; stroke: #1b4068; stroke-width: 2 }
.walk { stroke: #263349; stroke-width: 11; stroke-linecap: round }
.stairs { stroke: #7787a3; stroke-width: 17; stroke-dasharray: 2 4 }
.grove { fill: #112a27; stroke: #1b3d36 }
.caption { fill: #8494ae; font: italic 15px var(--font-heading); text-anchor: middle }
