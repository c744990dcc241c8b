.tapestry { display: block; width: 100%; max-height: max(22rem, 100dvh - 25.5rem); overflow: visible; user-select: none }

text { fill: #b9c3dd; font-style: italic; text-anchor: middle }
.welcome text { font-size: 22px }

.bench { transition: translate 0.5s ease-in-out }
.bench rect { fill: #0006 }
.bench text { font-size: 18px }

.loose { stroke: #d9b45a; stroke-width: 2.5; stroke-linecap: round; stroke-dasharray: 1 6 }
.member { cursor: pointer }
.member:focus:not(:focus-visible) { outline: none }

.wearer { --glide: 0.8s; pointer-events: none }
.hop { translate: 0 -24px; filter: drop-shadow(0 0 5px #ffd86688); animation: hop 1s }

@keyframes hop {
  0% { animation-timing-function: ease-out }
  40% { translate: 0 -95px; rotate: -14deg; scale: 1.35; animation-timing-function: ease-in }
  80% { translate: 0 -24px; rotate: 5deg; scale: 1.15 0.8; animation-timing-function: ease-out }
  90% { translate: 0 -31px; scale: 1 }
}

@media (forced-colors: active) {
  text { fill: CanvasText }
  .bench rect { fill: Canvas; stroke: CanvasText }
  .loose { stroke: CanvasText }
  .member:focus-visible { outline-color: Highlight }
}
