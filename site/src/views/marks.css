.destinations { margin: 0; padding: 0; list-style: none; }

.destinations li {
  display: grid;
  grid-template-columns: 2fr auto 3fr;
  align-items: baseline;
  gap: 0.75rem;
  margin: 0;
  padding: 0.4rem 0;
  border-top: 1px solid var(--rule);
}

button.name { width: auto; cursor: pointer; text-align: left; }
button.name:hover { color: var(--navy); text-decoration: underline; }
.pin { display: flex; color: var(--navy); font-size: 0.85rem; rotate: 30deg; }
.pin :global(svg) { fill: currentColor; }
