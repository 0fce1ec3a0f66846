.amounts { display: flex; gap: 3px; align-items: center }
.amounts button {
  flex: 0 1 2.75rem;
  min-width: 0;
  height: 2.5rem;
  padding: 0;
  font-size: 1.1rem;
  font-weight: 700;
}

.heading {
  display: grid;
  flex: none;
  margin-right: 3px;
  color: var(--deep-water);
  font-size: 1.35rem;
}
.choice[aria-pressed="true"] { background: var(--deep-water); color: #fff }

#pad footer { gap: 3px }
footer button { flex: auto; padding-inline: 0.2rem }
footer button:not(.ghost), .pencilling .choice {
  border: 1px dashed var(--graphite);
  background: var(--scrap);
}
.pencilling .choice { font-style: italic }
#pad.pencilling [aria-pressed="true"] { background: var(--graphite); color: #fff }
.pencil { display: grid; margin-right: 3px; color: var(--graphite); font-size: 1.35rem }
.prompt { color: var(--graphite); font-size: 0.875rem; font-style: italic }

@media /* no-pencil-icon */ (orientation: landscape) and (width <= 40rem) {
  .pencil { display: none }
}

/* The pad keeps its height, so that what's below it doesn't jump when a pipe is picked. */
@media /* wide */ (orientation: landscape) and (width > 56rem) and (height > 40rem) {
  .note { min-height: 13rem }
}

@media /* fitted */
  (orientation: landscape) and (width >= 35rem) and ((width <= 56rem) or (height <= 40rem)),
  (orientation: portrait) and (height >= 41.5rem) {
  /* A hint or a circle puts the pad away, so an open pad is the latest note, and comes first. */
  #pad:not(.idle) { order: -1 }

  /* A hint that highlights a pipe has to fit under that pipe's pad. */
  :global(.notes:has(.correction)) #pad:not(.pencilling) .prompt { display: none }
}

@media /* upright-phone */ (orientation: portrait) and (height >= 41.5rem) and (height <= 48rem) {
  .amounts button { height: var(--bar-height); min-height: 0 }
}
