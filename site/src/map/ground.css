.parched { fill: #ecd48d; transition: fill 0.9s }
.parched.lush { fill: #9ccb6b }
.lawn { opacity: 0; transition: opacity 0.9s }
.lawn.watered { opacity: 1 }

.curb, .road { fill: none; stroke-linecap: round }
.curb { stroke: rgb(110 85 30 / 0.2); stroke-width: 62 }
.road { stroke: var(--road); stroke-width: 56 }

.shade { fill: var(--shade) }
.trunk { stroke: #8a6238; stroke-width: 5; stroke-linecap: round }
.leaves { fill: #6c964a }
.sunlit { fill: none; stroke: #abc578; stroke-width: 3.5; stroke-linecap: round }

text { fill: #6b5a2c; font-size: 15px }

@media /* large-figures */ (width <= 36rem) {
  text { font-size: 22px }
}
