.profile { display: flex; align-items: center; gap: 1.1rem; }
.profile .cameo { font-size: 1.4rem; }
.life { font-size: 0.9rem; }

.candidates { padding: 0; border-block: 1px solid var(--rule); list-style: none; }
.candidates li { display: grid; grid-template-columns: 1fr auto 4rem; align-items: center; gap: 0.4rem; margin: 0; padding: 0.45rem 0.6rem; }
.candidates li + li { border-top: 1px solid var(--rule); }
.candidates .line { flex-wrap: wrap; gap: 0 0.6rem; }
.writing { background: #e6ebee; }
.forbidden .entry { color: var(--muted-foreground); text-decoration: line-through; }
