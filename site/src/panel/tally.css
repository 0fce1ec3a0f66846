.note:not(.idle) { border: 2px dashed var(--chalk) }
.note:not(.idle) h3 { color: var(--chalk) }

output {
  padding: 0.15rem 0.8rem;
  border-radius: 1rem;
  background: var(--chalk);
  color: #fff;
  font-weight: 700;
}

.sums {
  display: grid;
  grid-template-columns: 1fr 1fr;
  gap: 1.5rem;
  font-variant-numeric: tabular-nums;
}
dl, dd, dt { display: block; margin: 0; color: inherit; font: inherit }
dl > div { display: flex; justify-content: space-between; line-height: 1.45 }
dl > div:first-child {
  margin-bottom: 0.15rem;
  border-bottom: 1.5px solid var(--ink);
  font-weight: 700;
}

.remarks { display: contents }
.stuck { color: var(--trouble); font-weight: 700 }
