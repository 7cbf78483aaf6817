.block { --ink: #1d2733 }
.stone { fill: color-mix(in srgb, var(--age) 50%, #fbf7ee); stroke: #1d273338; stroke-width: 1 }
.age-0 .stone { fill: #e4ded2 }
.age-0.shallow .stone { fill: #cfe9ea }
.set .stone { fill: var(--age) }

.block text {
  fill: var(--ink);
  font-size: 15px;
  font-weight: 600;
  text-anchor: middle;
  dominant-baseline: central;
}

.seal { fill: var(--ink) }
.given text { fill: white; font-size: 13px; font-weight: 700 }

.coral, .sand { fill: none; stroke: var(--ink, currentColor); stroke-linecap: round }
.coral { stroke-width: 1.7; stroke-linejoin: round }
.sand { stroke-width: 2.8 }

.casing { fill: none; stroke: #1d2733; stroke-width: 2.5; pointer-events: none }

.block { cursor: crosshair }
.block.set, .block.given { cursor: default }

.set.sandy .stone { fill: color-mix(in srgb, var(--age) 86%, #8d7f68) }
.set:not(.given) { --ink: color-mix(in srgb, var(--age) 25%, #1d2733) }

/* An age sets in a wave from left to right. */
@media (prefers-reduced-motion: no-preference) {
  .set .stone { animation: set 0.7s calc(var(--column) * 45ms) backwards }
  /* In a replay, an age's blocks wait for the island to sink. */
  .growing { animation: grow 0.5s calc(0.7s + var(--column) * 25ms) backwards }
}

@keyframes grow { from { opacity: 0; translate: 0 10px } }

@keyframes set {
  from { fill: color-mix(in srgb, var(--age) 50%, #fbf7ee) }
  35% { fill: white }
}

.ring { fill: none; stroke: #e3182f; stroke-width: 3.5; pointer-events: none }

@media (prefers-reduced-motion: no-preference) {
  .ring { animation: throb 0.5s 4 alternate }
}

@keyframes throb { to { stroke-width: 8; stroke-opacity: 0.6 } }

.cursor { fill: none; stroke: #1646d8; stroke-width: 4; pointer-events: none }
