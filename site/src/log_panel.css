.log { padding: 12px; border: 1px solid var(--border); border-radius: 14px; background: var(--card) }

/* The oldest age is at the bottom, as it is in the rock. */
ol { display: flex; flex-direction: column-reverse; margin: 0; padding: 0; list-style: none }

li { display: flex; align-items: center; gap: 10px; margin: 0; padding: 4px 6px; border-radius: 10px }
li.held { background: color-mix(in srgb, var(--age) 28%, transparent) }

.brush {
  display: block;
  flex: none;
  width: 4.6rem;
  height: 2rem;
  border-radius: 8px;
  background: var(--age);
  color: #1d2733;
  font-weight: 650;
  text-align: center;
  opacity: 1;
}

.held .brush { box-shadow: 0 0 0 2px var(--foreground) }
