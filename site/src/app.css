/* site/layouts.css lists the layouts. A file's plain rules are those for the wide one. */
.page {
  padding: 0.9rem max(1.75rem, 50% - 44rem) 1rem;
  overflow-x: clip;
  background: none;
  color: inherit;
}

.masthead { display: flex; align-items: center; gap: 0.25rem; margin-bottom: 0.75rem }
h1 { margin: 0; font-size: clamp(1.25rem, 4.5vw, 2rem); line-height: 1.2 }
h1 em { color: var(--deep-water) }
.tagline { margin: 0.4rem 0 0 1rem; color: #6b5a2c; font: italic 1.05rem var(--font-heading) }
.end { margin-left: auto }

main { display: flex; gap: 2rem; align-items: start; justify-content: center }
.notes {
  position: relative;
  display: flex;
  flex: none;
  flex-direction: column;
  gap: 0.7rem;
  width: 24.5rem;
  outline: none;
}

@media /* no-tagline */ (width <= 68rem) {
  .tagline { display: none }
}

@media /* narrow */
  (orientation: landscape) and (width < 35rem), (orientation: portrait) and (height < 41.5rem) {
  .page { padding: 0.5rem 0.6rem 1.5rem }
  .masthead { margin-bottom: 0.25rem }
  main { flex-direction: column; align-items: center; gap: 0.75rem }
  .notes { width: min(100%, 36rem) }
}

/* The page is as high as the window, and only the notes scroll. Each layout says what's above and
   below the board, and board.css fits the map into the rest. */
@media /* fitted */
  (orientation: landscape) and (width >= 35rem) and ((width <= 56rem) or (height <= 40rem)),
  (orientation: portrait) and (height >= 41.5rem) {
  .page {
    /* A row of buttons on a touch screen, such as the masthead or the signpost. */
    --bar-height: 2.75rem;

    --top-padding: 0.25rem;
    --masthead-above: var(--bar-height);
    --notes-below: 0rem;
    --spare: 0.1rem;
    --board-room: calc(
      100dvh - var(--top-padding) - var(--masthead-above) - var(--notes-below) - var(--spare)
    );

    display: grid;
    gap: 0 0.6rem;
    height: 100dvh;
  }
  .masthead { grid-area: masthead; margin: 0 }
  main { display: contents }
  .notes {
    grid-area: notes;
    gap: 0.4rem;
    width: auto;
    padding: 0.2rem 0.4rem 0.4rem;
    overflow-y: auto;
    font-size: 0.875rem;
  }
}

@media /* short */
  (orientation: landscape) and (width >= 35rem) and ((width <= 56rem) or (height <= 40rem)) {
  .page {
    --spare: 0.6rem;

    grid-template:
      "masthead masthead" auto
      "board notes" minmax(0, 1fr) / minmax(0, 1fr) min(45%, 26rem);
    padding: var(--top-padding) max(0.25rem, 50% - 34rem) 0 max(0.75rem, 50% - 34rem);
  }
  h1 { font-size: 1.5rem }
}

/* The masthead moves over the notes, to leave the map the whole height. */
@media /* sideways-phone */ (orientation: landscape) and (width >= 35rem) and (height <= 28rem) {
  .page {
    --masthead-above: 0rem;
    --spare: 0.1rem;

    grid-template-areas: "board masthead" "board notes";
    grid-template-columns: minmax(0, 1fr) clamp(45%, 100% - 24.5rem, 50%);
  }
  .masthead { margin-left: 0.4rem }
  h1 { font-size: clamp(1rem, 2.5vw, 1.25rem) }
  .wide-only { display: none }
}

/* The notes have room for a pad and its pipe's hint. */
@media /* upright */ (orientation: portrait) and (height >= 41.5rem) {
  .page {
    --notes-below: max(18.5rem, 32dvh);

    grid-template: "masthead" auto "board" auto "notes" minmax(0, 1fr) / minmax(0, 1fr);
    padding: var(--top-padding) 0.6rem 0;
  }
  h1 { font-size: clamp(1.25rem, 4.5vw, 1.5rem) }
  .notes { justify-self: center; width: min(100% + 0.8rem, 36.8rem); margin-inline: -0.4rem }
}

/* That room comes out of the buttons, so that the map keeps its width. */
@media /* upright-phone */ (orientation: portrait) and (height >= 41.5rem) and (height <= 48rem) {
  .page { --bar-height: 2.25rem; --top-padding: 0rem; --notes-below: 15.25rem }
  .masthead > button { height: var(--bar-height); min-height: 0 }
}
