#report {
  gap: 0.7rem;
  padding: 1.25rem;
  border: none;
  background: linear-gradient(150deg, #1779c4, #0d4f8f);
  color: #fff;
  font-size: 1.05rem;
  animation: surface 0.5s ease-out;
}
@keyframes surface { from { opacity: 0; translate: 0 0.75rem } }

#report h3 { color: inherit; font: italic 700 1.6rem var(--font-heading) }
a { background: #ffd23f; color: var(--ink); font-weight: 700 }

@media /* fitted */
  (orientation: landscape) and (width >= 35rem) and ((width <= 56rem) or (height <= 40rem)),
  (orientation: portrait) and (height >= 41.5rem) {
  #report { gap: 0.4rem; padding: 0.7rem; font-size: inherit }
  #report h3 { font-size: 1.3rem }
}
