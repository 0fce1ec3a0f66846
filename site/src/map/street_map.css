.frame { position: relative }

/* The board may be wider than the map, to hold its tools. board.css works out the map's width. */
@media /* fitted */
  (orientation: landscape) and (width >= 35rem) and ((width <= 56rem) or (height <= 40rem)),
  (orientation: portrait) and (height >= 41.5rem) {
  .frame { max-width: var(--map-width); margin-inline: auto }
}

/* The working-out is cleared away to make room for the spray. */
.solved :global(:is(.capacity, .stamp, .bubble, .dribble)) { opacity: 0; transition: opacity 1s }

#map {
  display: block;
  width: 100%;
  border-radius: 20px;
  box-shadow: 0 0 0 5px #fffdf6, 0 12px 32px rgb(140 90 20 / 0.28);
  cursor: crosshair;
  user-select: none;
  touch-action: none;
  -webkit-tap-highlight-color: transparent;
}

.branch { stroke: #66727f; stroke-width: 5 }

.halo { fill: none; stroke-linecap: round; stroke-width: 52 }
.halo.selected { stroke: #ffd23f }
.halo.looping { stroke: #ff8d7e; stroke-width: 40 }
.spotlight { fill: #ffd23f; stroke: var(--ink); stroke-width: 4 }

.piece { cursor: pointer; outline: none }
.piece:hover { filter: drop-shadow(0 0 4px #fff) }
.piece:focus-visible { filter: drop-shadow(0 0 2px var(--ink)) drop-shadow(0 0 3px var(--ink)) }

.callout rect { fill: var(--ink); stroke: #fff; stroke-width: 2 }
.callout text { fill: #fff; font-size: 25px }

.boundary, .ring {
  fill: rgb(226 208 255 / 0.5);
  stroke: var(--chalk);
  stroke-width: 4;
  stroke-linecap: round;
  stroke-linejoin: round;
}
.ring { fill-opacity: 0.5 }
.boundary { stroke-dasharray: 10 9 }
