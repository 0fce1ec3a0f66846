@import "stet/look";

@palette { color: #1268b3; gray: warm }

:root {
  --radius: 10px;
  --font-size: 0.95rem;
  --font-heading: "Iowan Old Style", "Palatino Linotype", Georgia, serif;

  --ink: #27323f;
  --road: #fbf3df;
  --shade: rgb(80 60 20 / 0.18);
  --water: #2aa3e6;
  --deep-water: #1268b3;
  --chalk: #7a3fc4;
  --graphite: #3b3a36;
  --scrap: #e4f3d8;
  --trouble: #c62f2a;
}

/* It's always a hot afternoon here, so there's no dark theme. */
body {
  min-height: 100dvh;
  background: radial-gradient(60rem 34rem at 92% -6rem, #ffd77a, transparent) no-repeat #fdf1d8;
  color: var(--ink);
}

/* The notes beside the map. An idle one only has something to read. */
.note {
  display: flex;
  flex-direction: column;
  gap: 0.45rem;
  padding: 0.85rem 1rem;
  border: 1px solid #e6d3a6;
  border-radius: 14px;
  background: #fffdf6;
  box-shadow: 0 3px 12px rgb(140 90 20 / 0.12);
}
.note.idle { background: rgb(255 253 246 / 0.55); box-shadow: none }
.note header, .note footer { display: flex; align-items: center; gap: 0.4rem }
.note h3 {
  display: flex;
  align-items: center;
  gap: 0.45rem;
  margin: 0 auto 0 0;
  font-size: 1.15rem;
}
.note p { margin: 0; line-height: 1.4 }

/* Where room is short, the notes in use come first. */
@media /* not-wide */ (orientation: portrait) or (width <= 56rem) or (height <= 40rem) {
  .note.idle { order: 1 }
}

@media /* fitted */
  (orientation: landscape) and (width >= 35rem) and ((width <= 56rem) or (height <= 40rem)),
  (orientation: portrait) and (height >= 41.5rem) {
  .note { flex: none; gap: 0.3rem; padding: 0.5rem 0.7rem }
}

svg text { text-anchor: middle; dominant-baseline: central; font-weight: 700 }

@media (prefers-reduced-motion: reduce) {
  * { animation: none !important; transition: none !important }
}
