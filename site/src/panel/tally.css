.note:not(.idle) { border: 2px dashed var(--chalk) }
.note:not(.idle) h3 { color: var(--chalk) }

output {
  padding: 0.15rem 0.8rem;
  border-radius: 1rem;
  background: var(--chalk);
  color: #fff;
  font-weight: 700;
}

.sums {
  display: grid;
  grid-template-columns: 1fr 1fr;
  gap: 1.5rem;
  font-variant-numeric: tabular-nums;
}
dl, dd, dt { display: block; margin: 0; color: inherit; font: inherit }
dl > div { display: flex; justify-content: space-between; line-height: 1.45 }
dl > div:first-child {
  margin-bottom: 0.15rem;
  border-bottom: 1.5px solid var(--ink);
  font-weight: 700;
}

.remarks { display: contents }
.stuck { color: var(--trouble); font-weight: 700 }

@media /* fitted */
  (orientation: landscape) and (width >= 35rem) and ((width <= 56rem) or (height <= 40rem)),
  (orientation: portrait) and (height >= 41.5rem) {
  /* Solving a street puts its circle away, so a tally is later than the report, and comes first. */
  :global(#report) + #tally:not(.idle) { order: -1 }

  /* A tally can have a dozen sentences, so they run on. */
  dl > div { line-height: 1.25 }
  .remarks { display: block; font-size: 0.8125rem; line-height: 1.3 }
  .remarks p { display: inline; line-height: inherit }
  .remarks p::after { content: " " }
}
