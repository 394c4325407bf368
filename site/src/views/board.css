.cards { display: grid; grid-template-columns: repeat(auto-fill, minmax(min(17rem, 100%), 1fr)); gap: 1rem; }

/* Containment spares the browser the other cards when one changes, which shows in a large class. */
.writer { display: flex; flex-direction: column; gap: 0.5rem; padding: 0.9rem; contain: content; }
.writer header { display: flex; align-items: center; gap: 0.8rem; padding-bottom: 0.75rem; border-bottom: 3px double var(--rule); }
.writer h3 { font-size: 1.2rem; }

.writer footer, .posting { display: flex; align-items: center; justify-content: space-between; padding-top: 0.5rem; border-top: 1px solid var(--rule); }

/* The sortable rows are lines on a card, and not boxes of their own. */
.names { flex: 1; gap: 0; margin: 0 -0.4rem; }
.names > :global(li) { gap: 0; padding: 0; border-color: transparent; }
.names > :global(li > button) { width: 24px; height: 32px; min-width: 0; min-height: 0; padding: 7px 6px; color: var(--gilt); }
.names :global(.entry) { flex: 1; padding: 0.2rem 0.3rem; }
