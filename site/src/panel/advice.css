.correction { display: contents }

/* A hint that highlights a pipe has to fit under that pipe's pad. */
@container style(--fitted: yes) {
  .correction { display: flex; gap: 0.5rem; justify-content: space-between }
  .correction footer { flex: none }
}

@container style(--phone: upright) {
  .correction button { height: var(--bar-height); min-height: 0 }

  /* Under an open pad, it does without its heading. */
  #advice:has(.correction):has(+ :global(#pad:not(.idle))) h3 { display: none }
}
