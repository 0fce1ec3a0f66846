/* The map is as large as fits the window, whatever the street's shape. The 11.75rem is for the
   masthead, the signpost and the gauges, and needn't be exact, since here the page can scroll. */
.board { width: min(100%, max(100dvh - 11.75rem, 22rem) * var(--shape)); min-width: 0 }

.signpost {
  position: relative;
  z-index: 1;
  display: flex;
  align-items: center;
  gap: 0.25rem;
  margin-bottom: 1rem;
}

/* The street's name is on an enamel sign. */
h2 {
  margin: 0 auto 0 0;
  padding: 0.45rem 1rem;
  border-radius: 8px;
  background: #20674a;
  outline: 2px solid #fff;
  outline-offset: -5px;
  color: #fff;
  font: 700 1.05rem/1.4 var(--font-sans);
  letter-spacing: 0.06em;
}

.ask { margin-left: 0.25rem; background: var(--chalk); color: #fff }
.ask:hover { background: #6630ab }

.gauges {
  display: flex;
  flex-wrap: wrap;
  gap: 0.25rem 1rem;
  align-items: center;
  justify-content: space-between;
  margin-top: 0.9rem;
}
.gauges p { margin: 0 }
.gauges strong {
  display: inline-block;
  width: 1.6rem;
  border-radius: 50%;
  background: var(--deep-water);
  color: #fff;
  line-height: 1.6rem;
  text-align: center;
}
#draw { font-weight: 700 }
.looping { color: var(--trouble); font-weight: 700 }

@media /* not-wide */ (orientation: portrait) or (width <= 56rem) or (height <= 40rem) {
  .signpost { gap: 0 }
  h2 { padding-inline: 0.75rem; font-size: 0.9rem; letter-spacing: 0 }
}

@media /* narrow */
  (orientation: landscape) and (width < 35rem), (orientation: portrait) and (height < 41.5rem) {
  .signpost { margin-bottom: 0.75rem }
}

/* app.css says how much room the board has. The map gets what the signpost and the gauges leave. */
@media /* fitted */
  (orientation: landscape) and (width >= 35rem) and ((width <= 56rem) or (height <= 40rem)),
  (orientation: portrait) and (height >= 41.5rem) {
  .board {
    --signpost-gap: 0.5rem;
    --gauges-gap: 0.4rem;
    --gauges-height: 2rem;
    --map-height: calc(
      var(--board-room) - var(--bar-height) - var(--signpost-gap) - var(--gauges-gap)
        - var(--gauges-height)
    );
    --map-width: calc(var(--map-height) * var(--shape));

    grid-area: board;
    justify-self: center;
    width: min(100%, max(var(--map-width), 25rem));
  }
  .signpost { height: var(--bar-height); margin-bottom: var(--signpost-gap) }
  h2 { line-height: 1.1 }
  .gauges {
    flex-wrap: nowrap;
    height: var(--gauges-height);
    margin-top: var(--gauges-gap);
    font-size: 0.85rem;
    line-height: 1.15;
  }
  #draw { flex: none }
}

@media /* upright-phone */ (orientation: portrait) and (height >= 41.5rem) and (height <= 48rem) {
  .signpost button { height: var(--bar-height); min-height: 0 }
}
