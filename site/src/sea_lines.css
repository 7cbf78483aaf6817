.sea-lines { pointer-events: none }

text { font-size: 11px; font-weight: 700; text-anchor: middle; dominant-baseline: central }

.halo { stroke: white; stroke-width: 2.4; opacity: 0.4 }
.dashes { stroke: #0a5fa0; stroke-width: 1.1; stroke-dasharray: 5 4 }
.held .halo { stroke-width: 5; opacity: 0.9 }
.held .dashes { stroke-width: 2.6; stroke-dasharray: none }

.start { fill: white; font-size: 10px }
.tag circle { fill: var(--age); stroke: #1d2733; stroke-width: 1 }
.tag text { fill: #1d2733 }

.shallows { transition: translate 0.25s }
.shallows rect { fill: #cfe9ea }
.shallows path { stroke: #0a5fa0; stroke-width: 2; stroke-dasharray: 0.1 4; stroke-linecap: round }
.shallows text { fill: #06304f; font-size: 10px; letter-spacing: 0.04em }
