.coach {
  display: flex;
  align-items: center;
  gap: 8px 16px;
  /* The height doesn't follow the words, or the section would move under the pointer. */
  height: 5.25rem;
  padding: 0 12px 0 18px;
  border: 1px solid var(--border);
  border-radius: 14px;
  background: var(--card);
}

p { flex: 1; max-height: 100%; margin: 0; overflow-y: auto; line-height: 1.4 }
.refused { color: light-dark(#a8321c, #ffab99) }

.tools { display: flex; gap: 2px }
