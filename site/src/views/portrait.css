.portrait { flex: none; width: var(--portrait-size, 2rem); height: var(--portrait-size, 2rem) }

.ground { fill: color-mix(in srgb, var(--robe) 30%, #fff8e6) }
.robe { fill: var(--robe) }
.frame { fill: none; stroke: var(--robe); stroke-width: 2.5 }
.ermine { fill: #fffaf0 }
.skin { fill: var(--skin) }
.hair { fill: var(--hair) }
.veiled .hair { fill: #fffdf6; stroke: #cdbf9f; stroke-width: 0.7 }
.eyes, .mouth { fill: none; stroke-linecap: round }
.eyes { stroke: #20140c; stroke-width: 2.5 }
.mouth { stroke: #96303a; stroke-width: 1.4 }

.skin-0 { --skin: #fbdcc4 }
.skin-1 { --skin: #f1c6a2 }
.skin-2 { --skin: #dfab7f }
.skin-3 { --skin: #c48b5e }
.skin-4 { --skin: #a06b45 }

.hair-0 { --hair: #261c18 }
.hair-1 { --hair: #563520 }
.hair-2 { --hair: #a8481f }
.hair-3 { --hair: #d6a032 }
.hair-4 { --hair: #8f8d8a }
.hair-5 { --hair: #3c2b33 }

.crown { fill: var(--gold); stroke: #7a5510; stroke-width: 1.3; stroke-linejoin: round }
.jewel { fill: #c22b3f; stroke: none }
