.inked { stroke: var(--ink); stroke-width: 2.5; stroke-linejoin: round; stroke-linecap: round }
.shade { fill: var(--shade) }
.wall { fill: #fffaf0 }
.manhole { fill: #cfcabd }
.legs { fill: none; stroke-width: 3.5 }
.tank { fill: var(--deep-water) }
.lid { fill: #bfe4f5 }
.gleam { stroke: #6cc3ee; stroke-width: 3.5; stroke-linecap: round }

.units { fill: var(--ink); font-size: 27px }
.supply { fill: #fff }

.stamp { animation: appear 0.3s }
@keyframes appear { from { opacity: 0 } }
.balanced circle { fill: #2e8547; stroke: #fff; stroke-width: 2 }
.balanced path {
  fill: none;
  stroke: #fff;
  stroke-width: 2.8;
  stroke-linecap: round;
  stroke-linejoin: round;
}
.unbalanced rect { fill: var(--trouble); stroke: #fff; stroke-width: 2 }
.unbalanced text { fill: #fff; font-size: 16px }
