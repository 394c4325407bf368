.destinations { margin: 0; padding: 0; list-style: none; }

.destinations li {
  display: grid;
  grid-template-columns: 2fr auto 3fr;
  align-items: baseline;
  gap: 0.75rem;
  margin: 0;
  padding: 0.4rem 0;
  border-top: 1px solid var(--rule);
}

button.name { width: auto; cursor: pointer; text-align: left; }
button.name:hover { color: var(--navy); text-decoration: underline; }
.pin { display: flex; color: var(--navy); font-size: 0.85rem; rotate: 30deg; }
.pin :global(svg) { fill: currentColor; }

.addressee { display: flex; align-items: start; justify-content: space-between; gap: 0.5rem; }
.postmark { display: flex; flex: none; align-items: center; gap: 0.3rem; margin: -2px 0; min-height: 24px; color: var(--muted-foreground); font-size: 0.8rem; font-weight: normal; cursor: pointer; }
.postmark:has(:checked) { color: var(--navy); font-weight: bold; }

.standing { color: var(--muted-foreground); font-size: 0.85rem; font-style: italic; font-weight: normal; }
.standing.up_to_date { color: #2f6238; }
.standing.changed { color: var(--wax); font-weight: bold; }
