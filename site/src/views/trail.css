.trail { display: block; width: 100%; max-width: 340px; margin: 4px auto 0; direction: ltr }
text { fill: var(--foreground); font-size: 11px; font-weight: 700 }
.name { text-anchor: middle }
.slanted { text-anchor: end; transform-box: fill-box; transform-origin: right; rotate: 30deg }
.note { fill: var(--muted-foreground); font-weight: 400 }
.check { fill: var(--alarm); font-weight: 700 }

.stop rect { fill: light-dark(#f8f0dd, #264148) }
.tunnel rect { fill: light-dark(#d9d6ec, #100f22) }
.next rect { stroke: var(--primary); stroke-width: 2 }

path { fill: none; stroke-linecap: round }
.kept { stroke: var(--muted-foreground); opacity: 0.25 }
.swap { stroke: var(--foreground); stroke-width: 1.6 }
.unseen { stroke-dasharray: 2 4 }
.durian { stroke: light-dark(#e08600, #ffb52e); stroke-width: 4 }
.whiff { fill: var(--fume); opacity: 0.85 }
.aired { fill: none; stroke: light-dark(#2583b5, #7cc8e8); stroke-width: 1.6 }
.search { fill: var(--panel); stroke: var(--alarm); stroke-width: 2.4 }

.legend { display: flex; flex-wrap: wrap; gap: 0 10px; margin: 0; padding: 0; font-size: 0.74rem; list-style: none }
.legend li { display: flex; align-items: center; gap: 3px; margin: 0 }
.legend svg { width: 14px }
