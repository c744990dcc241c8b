.confetti { pointer-events: none }
path { fill: color-mix(in srgb, var(--robe) 70%, white); opacity: 0; animation: fall 3s ease-in }
g:nth-child(even) > path { fill: var(--gold) }

@keyframes fall {
  10%, 80% { opacity: 1 }
  to { translate: var(--drift) 540px; rotate: 620deg }
}
