.bar { display: flex; justify-content: space-between; align-items: center }

/* The margins leave a phone somewhere to scroll from. */
.plan { display: block; width: min(100%, 35dvh); min-width: clamp(224px, 80%, 14rem); margin-inline: auto; cursor: crosshair; touch-action: none; user-select: none }
.ground { fill: #e4efd5 }
line { stroke: white; stroke-width: 3 }
text { font-size: 48px; text-anchor: middle; fill: var(--muted-foreground) }
.middle { fill: var(--gold); fill-opacity: 0.5 }
.wall { fill-opacity: 0.55; stroke: var(--ink); stroke-width: 3; cursor: move }
.chosen { fill-opacity: 0.8; stroke: var(--primary); stroke-width: 10 }
.handle { fill: white; stroke: var(--primary); stroke-width: 10; cursor: grab }
.preview { fill: var(--primary); fill-opacity: 0.4; stroke: var(--primary); stroke-width: 6 }
.refused { fill: #d8383a; stroke: #d8383a }
.bin rect { fill: #f3e9d4 }
.over rect { fill: #f6c3c3 }
.readout { display: block; min-height: 2lh; margin-top: 0.3rem; color: var(--muted-foreground) }
