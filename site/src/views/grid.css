.grid {
  /* The squares share the width that the names leave, up to a comfortable size. */
  --names: 5.9rem;
  --square: min(3.25rem, (100cqw - var(--names)) / var(--people) - 1px);
  --portrait-size: min(2.25rem, var(--square) - 2px);
  display: table;
  width: auto;
  margin: 0 auto;
  overflow: visible;
  border-collapse: collapse;
  background: none;
}

tr, tr:hover { border: 0; background: none }
th, td { height: auto; padding: 0; border: 0; background: none }
th { color: var(--ink); font-size: 0.92rem; font-weight: normal; line-height: 1 }
th div { display: flex; align-items: center; justify-content: end; gap: 0.25rem }
tbody th div { padding-right: 0.25rem }

thead th { vertical-align: bottom }
thead th div { flex-direction: column; padding-bottom: 0.25rem }
thead th span { writing-mode: vertical-rl; rotate: 180deg }

.corner { padding: 0 0.4rem 0.25rem 0; vertical-align: bottom; text-align: right }
.corner span { display: block; color: var(--faded-ink); font-size: 0.8rem; font-style: italic; white-space: nowrap }

tbody td { border: 1px solid var(--rule) }
tbody td.same { background: var(--rule) }
tbody tr:is(:hover, :has(:focus-visible)) th { color: var(--rubric); text-decoration: underline }

.hinted { outline: 3px solid var(--gold) }
.hinted > * { background: var(--gold-wash) }

.square {
  position: relative;
  display: flex;
  align-items: center;
  justify-content: center;
  width: var(--square);
  height: var(--square);
  min-height: 0;
  padding: 0;
  border-radius: 0;
  cursor: pointer;
  touch-action: manipulation;
}

.square :global(svg) { width: calc(var(--square) * 0.6); height: calc(var(--square) * 0.6) }
.square:focus-visible { z-index: 1; outline: 2px solid var(--ink); outline-offset: -1px }
.settled .square { background-color: color-mix(in srgb, var(--rule) 28%, transparent) }
.square[aria-disabled=true] { opacity: 1; cursor: default }
.crossed { color: var(--faded-ink) }
.looping { background-image: repeating-linear-gradient(45deg, var(--rule) 0 1px, transparent 1px 5px) }
.grid .shaded { background-color: var(--shade); box-shadow: inset 0 0 0 3px var(--shade) }
.settled .square.chosen { background-color: var(--robe); color: white }
.chosen :global(svg) { stroke-width: 3; animation: stamp 0.25s ease-out }

@media (hover: hover) {
  .grid .square:not(.chosen, [aria-disabled=true]):hover { background-color: var(--gold-wash) }
}

@keyframes stamp { from { scale: 1.8; opacity: 0 } }

/* On a phone, the squares need the room more than the second set of faces does. */
@container (max-width: 23rem) {
  .grid { --names: 3.75rem }
  tbody th :global(.portrait) { display: none }
  .corner { padding-right: 0.2rem }
}

/* Only a shaded square is filled. A browser that forces colors would drop the hatching. */
@media (forced-colors: active) {
  tbody td { forced-color-adjust: none; border-color: CanvasText }
  .hinted > * { background: none }
  tbody td.same { background: linear-gradient(to top right, transparent calc(50% - 1px), CanvasText 0 calc(50% + 1px), transparent 0) }
  .square { border: 0; background-color: transparent !important; color: CanvasText !important }
  .grid .shaded { background-color: Highlight !important; color: HighlightText !important; box-shadow: none }
  .square.chosen { box-shadow: inset 0 0 0 2px }
  .looping { background-image: repeating-linear-gradient(45deg, currentColor 0 1px, transparent 1px 7px) }
  .square:focus-visible { outline: 3px solid; outline-offset: -6px }
}
