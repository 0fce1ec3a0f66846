@import "stet/look";

@palette { color: #1268b3; gray: warm }

:root {
  --radius: 10px;
  --font-heading: "Iowan Old Style", "Palatino Linotype", Georgia, serif;

  --ink: #27323f;
  --road: #fbf3df;
  --shade: rgb(80 60 20 / 0.18);
  --water: #2aa3e6;
  --deep-water: #1268b3;
  --chalk: #7a3fc4;
  --trouble: #c62f2a;
}

/* It's always a hot afternoon here, so there's no dark theme. */
body {
  min-height: 100dvh;
  background: radial-gradient(60rem 34rem at 92% -6rem, #ffd77a, transparent) no-repeat #fdf1d8;
  color: var(--ink);
}

svg text { text-anchor: middle; dominant-baseline: central; font-weight: 700 }

@media (prefers-reduced-motion: reduce) {
  * { animation: none !important; transition: none !important }
}
