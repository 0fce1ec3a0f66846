ul {
  display: grid;
  grid-template-columns: repeat(auto-fill, minmax(max(8.5rem, 30%), 1fr));
  gap: 0.3rem 0.6rem;
  margin: 0;
  padding: 0;
}
li {
  display: flex;
  align-items: center;
  gap: 0.5rem;
  margin: 0;
  font-size: 0.875rem;
  line-height: 1.25;
  text-wrap: balance;
}
svg { flex: none; width: 3.1rem; overflow: visible }
svg :global(.capacity) { display: none }
