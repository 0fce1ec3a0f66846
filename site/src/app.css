.page {
  padding: 0.9rem max(1.75rem, 50% - 44rem) 1rem;
  overflow-x: clip;
  background: none;
  color: inherit;
}

.masthead { display: flex; align-items: center; gap: 0.25rem; margin-bottom: 0.75rem }
h1 { margin: 0; font-size: clamp(1.25rem, 4.5vw, 2rem); line-height: 1.2 }
h1 em { color: var(--deep-water) }
.tagline { margin: 0.4rem 0 0 1rem; color: #6b5a2c; font: italic 1.05rem var(--font-heading) }
.end { margin-left: auto }

main { display: flex; gap: 2rem; align-items: start; justify-content: center }
.notes {
  position: relative;
  display: flex;
  flex: none;
  flex-direction: column;
  gap: 0.7rem;
  width: 24.5rem;
  outline: none;
}

@media (width <= 68rem) {
  .tagline { display: none }
}

@media (width <= 56rem) {
  .page { padding: 0.5rem 0.6rem 1.5rem }
  .masthead { margin-bottom: 0.25rem }
  main { flex-direction: column; align-items: center; gap: 0.75rem }
  .notes { width: min(100%, 36rem) }
}

/* In a short window or an upright one, the board stays in view and only the notes scroll. This
   restyles the other files' parts too, so that which windows those are is said once. Each sets
   --map-height to its own height, less all that's above and below the map. */
@media (orientation: landscape) and (width >= 35rem) and ((width <= 56rem) or (height <= 40rem)),
  (orientation: portrait) and (height >= 41.5rem) {
  .page { display: grid; gap: 0 0.6rem; height: 100dvh }
  .masthead { grid-area: masthead; margin: 0 }
  h1 { font-size: 1.5rem }
  main { display: contents }

  main :global(.board) {
    grid-area: board;
    justify-self: center;
    width: min(100%, max(var(--map-height) * var(--shape), 25rem));
  }
  main :global(.frame) { max-width: calc(var(--map-height) * var(--shape)); margin-inline: auto }
  main :global(.signpost) { gap: 0; height: 2.75rem; margin-bottom: 0.5rem }
  main :global(.signpost h2) {
    padding-inline: 0.75rem;
    font-size: 0.9rem;
    line-height: 1.1;
    letter-spacing: 0;
  }
  main :global(.gauges) {
    flex-wrap: nowrap;
    height: 2rem;
    margin-top: 0.4rem;
    font-size: 0.85rem;
    line-height: 1.15;
  }
  main :global(#draw) { flex: none }

  .notes {
    grid-area: notes;
    gap: 0.4rem;
    width: auto;
    padding: 0.2rem 0.4rem 0.4rem;
    overflow-y: auto;
    font-size: 0.875rem;
  }
  .notes :global(.note) { flex: none; gap: 0.3rem; min-height: 0; padding: 0.5rem 0.7rem }
  .notes :global(#report) { gap: 0.4rem; padding: 0.7rem; font-size: inherit }
  .notes :global(#report h3) { font-size: 1.3rem }

  /* A hint puts the pad away, a circle puts away both, and solving the street puts away all three.
     So this order has the latest first. */
  .notes :global(:is(#pad, #report + #tally):not(.idle)) { order: -1 }
  .notes :global(.note.idle) { order: 1 }

  /* A hint that highlights a pipe has to fit under that pipe's pad. */
  .notes :global(.correction) { display: flex; gap: 0.5rem; justify-content: space-between }
  .notes :global(.correction footer) { flex: none }
  .notes:has(:global(.correction)) :global(#pad:not(.pencilling) .prompt) { display: none }

  /* A tally can have a dozen sentences, so they run on. */
  .notes :global(.sums dl > div) { line-height: 1.25 }
  .notes :global(.remarks) { display: block; font-size: 0.8125rem; line-height: 1.3 }
  .notes :global(.remarks p) { display: inline; line-height: inherit }
  .notes :global(.remarks p)::after { content: " " }

  /* A short window has the notes beside the board. */
  @media (orientation: landscape) {
    .page {
      --map-height: calc(100dvh - 9.25rem);

      grid-template:
        "masthead masthead" auto
        "board notes" minmax(0, 1fr) / minmax(0, 1fr) min(45%, 26rem);
      padding: 0.25rem max(0.25rem, 50% - 34rem) 0 max(0.75rem, 50% - 34rem);
    }
  }

  /* On a phone, the masthead moves over the notes to leave the map the whole height. */
  @media (height <= 28rem) {
    .page {
      --map-height: calc(100dvh - 6rem);

      grid-template-areas: "board masthead" "board notes";
      grid-template-columns: minmax(0, 1fr) clamp(45%, 100% - 24.5rem, 50%);
    }
    .masthead { margin-left: 0.4rem }
    h1 { font-size: clamp(1rem, 2.5vw, 1.25rem) }
    .wide-only { display: none }
  }

  /* An upright window has the notes under the board, with room for a pad and its pipe's hint. */
  @media (orientation: portrait) {
    .page {
      --map-height: calc(100dvh - 8.75rem - max(18.5rem, 32dvh));

      grid-template: "masthead" auto "board" auto "notes" minmax(0, 1fr) / minmax(0, 1fr);
      padding: 0.25rem 0.6rem 0;
    }
    h1 { font-size: clamp(1.25rem, 4.5vw, 1.5rem) }
    .notes { justify-self: center; width: min(100% + 0.8rem, 36.8rem); margin-inline: -0.4rem }
  }

  /* On a small phone, that room comes out of the buttons, so that the map keeps its width. */
  @media (orientation: portrait) and (height <= 48rem) {
    .page { --map-height: calc(100dvh - 22.75rem); padding-top: 0 }
    .masthead > button,
    main :global(:is(.signpost, .signpost button, .amounts button, .correction button)) {
      height: 2.25rem;
      min-height: 0;
    }
    .notes:has(:global(#pad:not(.idle))) :global(#advice:has(.correction) h3) { display: none }
  }
}
