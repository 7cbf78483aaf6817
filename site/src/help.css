.rules {
  padding: 10px 18px;
  font-size: 0.85rem;
  line-height: 1.35;
}

.rules p { margin: 0 0 2px }
.rules ul { margin: 0 0 2px; padding: 0; list-style: none }
.rules li { display: flex; align-items: center; gap: 6px; margin: 0 }
.rules .link { font-size: inherit }
.bullet { flex: none; width: 22px }

.help { width: min(36rem, 100vw - 2rem); max-width: none }
.help h2 { font-family: var(--font-heading); outline: none }
.help li + li { margin-top: 6px }

.depths { display: block; width: 100%; --ink: #1d2733 }
.depths text { fill: var(--foreground); font-size: 11.5px; text-anchor: middle }
.water { fill: #4ccbcd }
.bedrock { fill: #37323f }
.coral rect { fill: #f08a6c; stroke: #1d273338 }
.sand rect { fill: #f3dfb0; stroke: #1d273338 }
