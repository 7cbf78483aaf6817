svg { display: block; width: 100%; height: 100%; background: #0d4a7c; overflow: hidden }

.terrace { transition: translate 0.8s }
.terrace path { fill-rule: evenodd; stroke-linejoin: round; transition: fill 0.8s, d 0.8s }
.ground { fill: var(--tint) }
.cliff { fill: #0000 }

.depth-9 { --tint: #0e5084 }
.depth-8 { --tint: #0f588d }
.depth-7 { --tint: #116397 }
.depth-6 { --tint: #1371a3 }
.depth-5 { --tint: #1684b0 }
.depth-4 { --tint: #1c9bbd }
.depth-3 { --tint: #2ab4c6 }
.depth-2 { --tint: #4ccbcd }
.depth-1 { --tint: #8ae0d5 }
.depth-0 { --tint: #f6e3c3 }

.depth-0:not(.land) .cliff { stroke: white; stroke-width: 4; stroke-opacity: 0.55 }

.land { --tint: hsl(calc(112 - var(--height) * 9) 42% calc(36% + var(--height) * 4%)) }
.land .cliff { fill: #35502f; translate: 0 5px }

.islet { fill: #8fc46c }
