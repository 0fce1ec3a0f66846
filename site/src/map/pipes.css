.main { fill: none }
.casing { stroke: #66727f }
.hollow { stroke: #dcd8cc }
.water { stroke: var(--water) }
.current {
  stroke: #e4f8ff;
  stroke-width: 3;
  stroke-linecap: round;
  stroke-dasharray: 3 13;
  animation: run 0.7s linear infinite;
}
@keyframes run { to { stroke-dashoffset: -16 } }

.tag { stroke-linejoin: round }
.crossing { fill: #dcc8fb; stroke: var(--chalk); stroke-width: 3 }
.blank { fill: #fff; stroke: #66727f; stroke-width: 2; stroke-dasharray: 5 3.5 }
.room { fill: #5a6673; font-size: 21px; font-weight: 500 }
.arrow { fill: var(--deep-water); stroke: #fff; stroke-width: 2.5 }
.dry { fill: #7b7466; stroke: #fff; stroke-width: 2.5 }
.amount { fill: #fff; font-size: 25px }
.capacity {
  fill: #4c5240;
  font-size: 16px;
  font-weight: 500;
  stroke: var(--road);
  stroke-width: 5;
  paint-order: stroke;
}

.range rect { fill: var(--scrap); stroke: var(--graphite); stroke-width: 2; stroke-dasharray: 5 3.5 }
.range path, .range text { fill: var(--graphite) }
.range text { font-size: 27px; font-style: italic }
.range + .capacity { font-size: 22px }

/* A slip hides most of a loop's halo, so it takes that color itself. */
.lit .range rect { fill: #ffb9af; stroke: var(--trouble) }

.metered .arrow { fill: #f6c445; stroke: #7c5410; stroke-width: 3 }
.metered .amount { fill: #442c03 }

/* A phone shrinks the whole map, so its smallest figures start out larger. */
@media /* large-figures */ (width <= 36rem) {
  .room { fill: #414c58; font-size: 27px }
  .amount { font-size: 28px }
  .capacity { font-size: 21px }
}
