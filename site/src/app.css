.page {
  padding: 0.9rem max(1.75rem, 50% - 44rem) 1rem;
  overflow-x: clip;
  background: none;
  color: inherit;
}

.masthead { display: flex; align-items: center; gap: 0.25rem; margin-bottom: 0.75rem }
h1 { margin: 0; font-size: clamp(1.25rem, 4.5vw, 2rem); line-height: 1.2 }
h1 em { color: var(--deep-water) }
.tagline { margin: 0.4rem 0 0 1rem; color: #6b5a2c; font: italic 1.05rem var(--font-heading) }
.end { margin-left: auto }

main { display: flex; gap: 2rem; align-items: start; justify-content: center }
.notes {
  position: relative;
  display: flex;
  flex: none;
  flex-direction: column;
  gap: 0.7rem;
  width: 24.5rem;
  outline: none;
}

@media (width <= 68rem) {
  .tagline { display: none }
}

@media (width <= 56rem) {
  .page { padding: 0.5rem 0.6rem 1.5rem }
  .masthead { margin-bottom: 0.25rem }
  main { flex-direction: column; align-items: center; gap: 0.75rem }
  .notes { width: min(100%, 36rem) }
}
