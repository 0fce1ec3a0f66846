ol {
  display: grid;
  grid-template-columns: repeat(auto-fill, minmax(min(9.5rem, 40%), 1fr));
  gap: 0.6rem;
  margin: 0;
  padding: 0;
  list-style: none;
}
li { display: grid; margin: 0 }

a {
  display: grid;
  padding: 0.2rem 0.3rem 0.6rem;
  border-radius: 12px;
  background: #f3e1ab;
  color: var(--ink);
  font-size: 0.85rem;
  font-weight: 700;
  text-align: center;
  text-decoration: none;
}
a:hover { filter: brightness(1.05) }
a[aria-current] { box-shadow: inset 0 0 0 3px var(--deep-water) }
a.solved { background: #bfe09a }

a > svg { width: 100%; height: 6rem }
path { stroke: #9d9783; stroke-width: 24 }
.solved path { stroke: var(--water) }
circle { fill: #fffaf0; stroke: var(--ink); stroke-width: 8 }
.tower { fill: var(--deep-water) }
.hydrant { fill: #e5473a }

h3 { margin: 0 }
.scales { display: flex; flex-wrap: wrap; gap: 0.6rem }
.scales button { flex: 1 0 auto; height: 2.75rem; background: #d9edf9; font-weight: 700 }
.scales button:hover { background: #c3e2f6 }
