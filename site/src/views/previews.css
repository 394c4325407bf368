.comparison { display: grid; grid-template-columns: repeat(3, 1fr); gap: 0.5rem; margin: 0.4rem 0 0; padding: 0.6rem; background: var(--background); text-align: center; }
.comparison dt { color: var(--muted-foreground); font-size: 0.85rem; font-style: italic; font-weight: normal; }
.comparison dd { margin: 0; font-size: 1.15rem; }

.successor { display: flex; flex-wrap: wrap; align-items: center; gap: 0.2rem 0.75rem; }
.successor select { flex: 1 1 10rem; width: 0; }
.shortfall { color: var(--wax); font-size: 0.9rem; overflow-wrap: anywhere; }

/* On a short screen the choice would squeeze out the names, so it scrolls away with them. */
@media (max-height: 39rem) {
  header:has(.successor) ~ .scrolls { flex: none; }
  header:has(.successor) ~ footer { position: sticky; bottom: 0; padding-top: 0.5rem; background: var(--cream); box-shadow: 0 1.5rem var(--cream); }
}
