.tapestry { display: block; width: 100%; overflow: visible; user-select: none }

text { fill: #f7edd3; text-anchor: middle }
.name { font-size: 18px; font-weight: bold }

.placed, .bench { transition: translate 0.5s ease-in-out, scale 0.5s ease-in-out }

.descent, .loose { fill: none; stroke: #d9b45a; stroke-width: 2.5; stroke-linecap: round; stroke-linejoin: round }
.descent { transition: d 0.5s ease-in-out; animation: appear 0.7s ease-in }
.loose { stroke-dasharray: 1 6 }

.halo { fill: var(--night); stroke: #d9b45a; stroke-width: 1.5 }
.reign circle { fill: var(--gold); stroke: var(--night); stroke-width: 2 }
.reign text { fill: #33230a; font-size: 15px; font-weight: bold }

.bench rect { fill: #0006 }
.bench text { fill: #b9c3dd; font-size: 16px; font-style: italic }

@keyframes appear { from, 50% { opacity: 0 } }
