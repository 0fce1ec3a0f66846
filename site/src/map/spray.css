/* The spray lies over the map, and is free to spill out of its frame. */
svg { position: absolute; inset: 0; width: 100%; overflow: visible; pointer-events: none }
path { fill: none; stroke-linecap: round }

.plume { animation: erupt 0.9s var(--wait) cubic-bezier(0.2, 1.5, 0.4, 1) backwards }
@keyframes erupt { from { scale: 0.1 0 } }

.mist { stroke: #b5e6ff; stroke-width: 10; opacity: 0.28 }
.drops {
  stroke: #1e9be4;
  stroke-width: calc(3px + var(--grain) * 0.6px);
  stroke-dasharray: 2 5 0.1 6 0.1 4 0.8 7;
  stroke-dashoffset: calc(var(--grain) * 5px);
  animation: fly calc(0.32s + var(--grain) * 0.05s) linear infinite;
}
.foam { stroke: #fff }
@keyframes fly { from { stroke-dashoffset: 25px } to { stroke-dashoffset: 0px } }

.rainbow { opacity: 0.62; animation: fade-in 2s 0.8s backwards }
.rainbow circle { fill: none; stroke-width: 8 }
@keyframes fade-in { from { opacity: 0 } }

.ripple {
  fill: rgb(108 195 238 / 0.4);
  stroke: #fff;
  stroke-width: 2;
  transform-origin: 0 20px;
  animation: spread 1.6s var(--wait) ease-out infinite backwards;
}
@keyframes spread { from { scale: 0.2 } to { opacity: 0 } }

.child { animation: fade-in 0.5s 1s backwards, jump 0.36s var(--lag) ease-out infinite alternate }
.child path { stroke-width: 4 }
.child rect, .child circle { stroke: var(--ink); stroke-width: 1.5 }
@keyframes jump { to { translate: 0 -13px } }
