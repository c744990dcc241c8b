.placed { transition: translate var(--glide, 0.5s) ease-in-out, scale var(--glide, 0.5s) ease-in-out }

.descent {
  fill: none;
  stroke: #d9b45a;
  stroke-width: 2.5;
  stroke-linecap: round;
  stroke-linejoin: round;
  transition: d 0.5s ease-in-out;
  animation: appear 0.7s ease-in;
}

text { fill: #f7edd3; text-anchor: middle }
.name { font-size: 20px; font-weight: bold }
.note { fill: #a9dcff; font-style: italic }

.reign circle { fill: var(--gold); stroke: var(--night); stroke-width: 2 }
.reign text { fill: #33230a; font-size: 15px; font-weight: bold }

.halo { fill: var(--night); stroke: #d9b45a; stroke-width: 1.5 }
.likeness, .name { transition: opacity 0.5s, filter 0.5s }
.dead .likeness { opacity: 0.4; filter: grayscale(1) }
.dead .name { opacity: 0.6 }
.dead .halo { stroke: #66708c }
.chosen .halo { stroke: #a9dcff; stroke-width: 7 }
.claimant .halo { stroke: #ff7066; stroke-width: 6; animation: throb 0.9s ease-in-out 4 alternate }
.crowned .halo { stroke: var(--gold); stroke-width: 7; stroke-dasharray: 6 4 }

@keyframes appear { from, 50% { opacity: 0 } }
@keyframes throb { to { stroke-width: 14 } }

/* A browser that forces colors takes away the night behind the tree, but leaves an SVG's paint. */
@media (forced-colors: active) {
  text, .note, .reign text { fill: CanvasText }
  .dead .name { opacity: 1 }
  .descent { stroke: CanvasText }
  .reign circle, .halo, .claimant .halo, .crowned .halo { fill: Canvas; stroke: CanvasText }
  .chosen .halo { stroke: Highlight }
}
