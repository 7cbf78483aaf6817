.lookout {
  display: flex;
  flex: 1;
  flex-direction: column;
  min-height: 9rem;
  overflow: clip;
}

.picture { position: relative; flex: 1; min-height: 0; color: white }
.picture :global(svg) { position: absolute }

h2, p {
  position: absolute;
  top: 8px;
  margin: 0;
  line-height: 1.5rem;
  text-shadow: 0 1px 3px #06304f;
}
h2 { left: 14px; font-family: var(--font-heading); font-size: 1.1rem }
p { right: 14px; font-size: 0.85rem }

.timeline { display: flex; align-items: center; gap: 12px; padding: 6px 14px 6px 8px }
.timeline button { min-width: 5.4rem }
.timeline input { flex: 1; min-width: 0 }
