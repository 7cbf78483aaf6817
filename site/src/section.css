.stage {
  container-type: size;
  display: grid;
  place-items: center;
  overflow: clip;
  border-radius: 14px;
  user-select: none;
  -webkit-user-select: none;
}

/* The frame is as large as will fit, and the scenery overflows it to fill the stage. */
svg {
  width: min(100cqw, 100cqh * var(--width) / var(--height), var(--width) * 1.6px);
  overflow: visible;
  /* The cursor shows the focus. */
  outline: none;
  /* One finger paints, and two zoom in on the small blocks of a phone. */
  touch-action: pinch-zoom;
}

.rulers text {
  fill: white;
  stroke: #0b3563;
  stroke-opacity: 0.55;
  stroke-width: 3;
  stroke-linejoin: round;
  paint-order: stroke;
  font-size: 12px;
  font-weight: 600;
  text-anchor: middle;
  dominant-baseline: central;
}

@media (prefers-reduced-motion: no-preference) {
  .camera, .island { transition: translate 0.8s ease-in-out, scale 0.8s ease-in-out }
}
