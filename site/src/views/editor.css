.editor { --code-min-height: 18rem; --code-max-height: 18rem; display: grid; grid-template-columns: minmax(0, 1fr) 21rem; align-items: start; gap: 2.5rem; }
.fields { display: grid; grid-template-columns: minmax(0, 1fr); gap: 1rem; }
.verdict { --gap: 0.6rem; padding: 1rem 1.25rem; overflow-wrap: anywhere; }
.count { font-size: 1.15rem; }

aside p { color: var(--muted-foreground); font-size: 0.95rem; }
aside h3 { margin-top: 0.7rem; font-size: 1rem; font-weight: bold; }
aside p + p { margin-top: 0.5rem; }
aside p + h2 { margin-top: 1.5rem; }
aside code { white-space: nowrap; }

@media (max-width: 56rem) {
  .editor { grid-template-columns: minmax(0, 1fr); }
}
