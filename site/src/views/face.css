svg { display: block; flex: none; width: var(--face-size, 3rem); height: auto }
.eyes, .line { fill: none; stroke: #2b1d18; stroke-linecap: round }
.eyes { stroke-width: 3 }
.line { stroke-width: 1.5 }
.mouth { fill: #5e2420 }
