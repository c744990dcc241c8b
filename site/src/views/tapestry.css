.tapestry { display: block; width: 100%; max-height: max(22rem, 100dvh - 24.5rem); overflow: visible; user-select: none }

text { fill: #f7edd3; text-anchor: middle }
.name { font-size: 18px; font-weight: bold }

.placed, .bench { transition: translate 0.5s ease-in-out, scale 0.5s ease-in-out }

[data-wearer] { transition-duration: 0.8s }
.hop { translate: 0 -24px; filter: drop-shadow(0 0 5px #ffd86688); animation: hop 1s }

.descent, .loose { fill: none; stroke: #d9b45a; stroke-width: 2.5; stroke-linecap: round; stroke-linejoin: round }
.descent { transition: d 0.5s ease-in-out; animation: appear 0.7s ease-in }
.loose { stroke-dasharray: 1 6 }

.halo { fill: var(--night); stroke: #d9b45a; stroke-width: 1.5 }
.reign circle { fill: var(--gold); stroke: var(--night); stroke-width: 2 }
.reign text { fill: #33230a; font-size: 15px; font-weight: bold }

.likeness, .name { transition: opacity 0.5s, filter 0.5s }
.dead .likeness { opacity: 0.4; filter: grayscale(1) }
.dead .name { opacity: 0.6 }
.dead .halo { stroke: #66708c }
.claimant .halo { stroke: #ff7066; stroke-width: 6; animation: throb 0.9s ease-in-out 4 alternate }
.crowned .halo { stroke: var(--gold); stroke-width: 7; stroke-dasharray: 6 4 }

.bench rect { fill: #0006 }
.bench text { fill: #b9c3dd; font-size: 16px; font-style: italic }

@keyframes appear { from, 50% { opacity: 0 } }
@keyframes throb { to { stroke-width: 14 } }

@keyframes hop {
  0% { animation-timing-function: ease-out }
  40% { translate: 0 -95px; rotate: -14deg; scale: 1.35; animation-timing-function: ease-in }
  80% { translate: 0 -24px; rotate: 5deg; scale: 1.15 0.8; animation-timing-function: ease-out }
  90% { translate: 0 -31px; scale: 1 }
}
