.foot { fill: var(--shade) }
.iron {
  fill: #e5473a;
  stroke: var(--ink);
  stroke-width: 2;
  stroke-linecap: round;
  transition: fill 0.2s;
}
.bubble circle { fill: #fff; stroke: var(--ink); stroke-width: 1.8 }
.bubble text { fill: var(--ink); font-size: 18px }

.open .foot { fill: #6cc3ee }
.open .bubble circle { fill: var(--deep-water); stroke: #fff }
.shut .iron { fill: #bdb6a6; stroke: #6b6558 }
.shut .bubble circle { fill: #7b7466; stroke: #fff }
.open .bubble text, .shut .bubble text { fill: #fff }

.dribble {
  fill: none;
  stroke: var(--water);
  stroke-width: 4;
  stroke-linecap: round;
  stroke-dasharray: 4 6;
  animation: dribble 0.4s linear infinite;
}
@keyframes dribble { to { stroke-dashoffset: -10 } }
