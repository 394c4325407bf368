.register { padding: clamp(0.75rem, 2vw, 1.25rem); }
.register :global(:is(tr, th, td)) { background: var(--cream); }
