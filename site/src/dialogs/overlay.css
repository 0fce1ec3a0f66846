.overlay { width: 46rem; max-width: calc(100vw - 1.5rem); background: #fffaf0; color: var(--ink) }
.contents { display: grid; gap: 0.9rem }
header { display: flex; align-items: center; justify-content: space-between }
h2 { margin: 0; font: 700 1.6rem var(--font-heading) }
