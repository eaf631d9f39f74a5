svg { grid-column: 1 / -1; justify-self: center; width: 100%; max-width: 21rem }
rect, path { fill: none; stroke: #fff; stroke-width: 0.8 }
rect:not(.wins) { stroke: var(--rule) }
.wins, .shown, text { fill: #fff }
text { font-size: 10px; text-anchor: middle }
