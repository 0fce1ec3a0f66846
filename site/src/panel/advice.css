.correction { display: contents }

/* A hint that highlights a pipe has to fit under that pipe's pad. */
@media /* fitted */
  (orientation: landscape) and (width >= 35rem) and ((width <= 56rem) or (height <= 40rem)),
  (orientation: portrait) and (height >= 41.5rem) {
  .correction { display: flex; gap: 0.5rem; justify-content: space-between }
  .correction footer { flex: none }
}

@media /* upright-phone */ (orientation: portrait) and (height >= 41.5rem) and (height <= 48rem) {
  .correction button { height: var(--bar-height); min-height: 0 }

  /* Under an open pad, it does without its heading. */
  :global(.notes:has(#pad:not(.idle))) #advice:has(.correction) h3 { display: none }
}
