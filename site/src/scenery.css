.sky-high { stop-color: light-dark(#8fd0ee, #101f3f) }
.sky-low { stop-color: light-dark(#fdf3dc, #6d6a94) }
.water-high { stop-color: light-dark(#3ec6cf, #1c8595) }
.water-middle { stop-color: light-dark(#1789b3, #0f5379) }
.water-low { stop-color: light-dark(#0b3563, #061c38) }

.sun { fill: light-dark(#fff4b8, #f1ecd6) }
.cloud { fill: light-dark(white, #8f8db3); opacity: 0.8 }
.waves { fill: none; stroke: white; stroke-width: 2; opacity: 0.75 }
.shoal { fill: #06304f; opacity: 0.35 }

.basalt { fill: #37323f }
.basalt-flecks { fill: none; stroke: #4d4658; stroke-width: 1.4; stroke-linejoin: round }

.rig path { stroke-linejoin: round; stroke-linecap: round }
.pipe { stroke: light-dark(#23303d, #dfe6ee); stroke-width: 2 }
.derrick { fill: none; stroke: light-dark(#23303d, #dfe6ee); stroke-width: 1.6 }
.hull { fill: #d8462f }
.flag { fill: #f6b93b; stroke: light-dark(#23303d, #dfe6ee); stroke-width: 1 }

@media (prefers-reduced-motion: no-preference) {
  .waves { animation: drift 5s linear infinite }
  .shoal { animation: swim 14s ease-in-out infinite alternate }
}

@keyframes drift { to { translate: 40px 0 } }
@keyframes swim { to { translate: -36px 10px } }

.trunk { fill: none; stroke: #7a5433; stroke-width: 3; stroke-linecap: round }
.fronds { fill: #2f8f4b; stroke: #2f8f4b; stroke-width: 1.6; stroke-linejoin: round }
.turf { fill: #5faa54 }
