.page { max-width: 88rem; margin-inline: auto; padding: 0.9rem 1.75rem 1.25rem }

.masthead { display: flex; align-items: center; gap: 0.25rem; margin-bottom: 0.75rem }
h1 { margin: 0 auto 0 0; font-size: clamp(1.25rem, 4.5vw, 2rem); line-height: 1.2; white-space: nowrap }
h1 em { color: var(--deep-water) }

main { display: grid; grid-template-columns: minmax(0, 1fr) 23.5rem; gap: 1.75rem; align-items: start }

.signpost { display: flex; align-items: center; gap: 0.75rem; margin-bottom: 1rem }
.signpost p { margin: 0; color: var(--muted-foreground); white-space: nowrap }

/* The street's name is on an enamel sign. */
h2 {
  margin: 0;
  padding: 0.45rem 1rem;
  border-radius: 8px;
  background: #20674a;
  outline: 2px solid #fff;
  outline-offset: -5px;
  color: #fff;
  font: 700 1.05rem/1.4 var(--font-sans);
  letter-spacing: 0.06em;
  white-space: nowrap;
}

@media (max-width: 56rem) {
  .page { padding: 0.5rem 0.6rem 1.5rem }
  .masthead { margin-bottom: 0.25rem }
  main { grid-template-columns: minmax(0, 1fr); gap: 1rem }
  .signpost { margin-bottom: 0.75rem }
  .signpost p { display: none }
  h2 { font-size: 0.95rem; letter-spacing: 0.02em }
}
