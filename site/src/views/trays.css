.tray { display: grid; align-content: start; gap: 0.6rem; padding: 1rem 1.25rem; }

.unplaced { border-top: 3px solid var(--wax); }
.unplaced h2 { color: var(--wax); }
.unplaced ul { display: grid; grid-template-columns: repeat(auto-fill, minmax(min(17rem, 100%), 1fr)); gap: 0.3rem 1rem; margin: 0; padding: 0; list-style: none; }
.unplaced li { margin: 0; }

.bequests { display: grid; grid-template-columns: repeat(auto-fill, minmax(min(28rem, 100%), 1fr)); gap: 1rem; }
.sent { margin: 0; }
.kept { display: grid; gap: 0.4rem; margin: 0; padding: 0; list-style: none; }
.kept li { margin: 0; }

.apart { max-width: 32rem; }
.apart ul { margin: 0.5rem 0 0; padding: 0; }

@media print {
  .apart { display: none; }
}
