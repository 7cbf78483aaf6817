.coach {
  display: flex;
  align-items: center;
  gap: 8px 16px;
  /* The height doesn't follow the words, or the section would move under the pointer. */
  height: 5.25rem;
  padding: 0 12px 0 18px;
}

p { flex: 1; max-height: 100%; margin: 0; overflow-y: auto; line-height: 1.4 }
.refused { color: light-dark(#a8321c, #ffab99) }

.tools { display: flex; gap: 2px }

@media (max-width: 1120px) {
  .coach {
    flex-direction: column-reverse;
    align-items: stretch;
    gap: 2px;
    height: 7rem;
    padding: 4px 12px;
  }
}

@media (max-width: 860px) {
  .coach { height: auto; padding-bottom: 10px }
  p { flex: none; min-height: 4.2em; font-size: 0.875rem }
  .tools { justify-content: space-between }
}

/* With their words under their icons, six tools share one row even at 320 pixels. */
@media (max-width: 440px) {
  .worded {
    flex-direction: column;
    gap: 2px;
    min-width: 44px;
    padding: 3px 4px;
    font-size: 0.75rem;
    line-height: 1;
  }
}
