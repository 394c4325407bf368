.cards { display: grid; grid-template-columns: repeat(auto-fill, minmax(min(17rem, 100%), 1fr)); gap: 1rem; }

.writer { display: flex; flex-direction: column; gap: 0.5rem; padding: 0.9rem; }
.writer header { display: flex; align-items: center; gap: 0.8rem; padding-bottom: 0.75rem; border-bottom: 3px double var(--rule); }
.writer h3 { font-size: 1.2rem; }

.names { flex: 1; margin: 0; padding: 0; list-style: none; }
.writer footer { display: flex; align-items: center; justify-content: space-between; padding-top: 0.5rem; border-top: 1px solid var(--rule); }
.entry { padding: 0.2rem 0.3rem; }
