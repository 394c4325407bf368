figure { margin: 0; padding: 1.5rem 1rem 1rem; }

.piles { display: grid; grid-template-columns: repeat(auto-fit, minmax(4.6rem, 1fr)); }
.pile { display: grid; grid-row: span 2; grid-template-rows: subgrid; text-align: center; }
.owner:hover { color: var(--navy); text-decoration: underline; }
.owner { display: flex; align-items: start; justify-content: center; border-radius: 0; text-align: center; cursor: pointer; padding: 0.4rem 0.5rem 0.9rem; border-top: 4px solid #7a5a36; font-size: 0.9rem; line-height: 1.15; overflow-wrap: anywhere; }

.envelopes { display: flex; flex-direction: column; align-items: center; justify-content: flex-end; padding-top: calc(38px - var(--step)); }
.envelopes .envelope { width: min(68px, 84%); height: 38px; margin-top: calc(var(--step) - 38px); rotate: 0.6deg; }
.envelopes .envelope:nth-last-child(3n) { rotate: -2deg; translate: -2px; }
.envelopes .envelope:nth-child(4n + 1) { rotate: 1.8deg; translate: 2px; }
.envelopes .envelope:last-child { rotate: 0deg; }

/* The two diagonal lines are the edges of the flap. */
.envelope {
  --line: #a8935f;
  --edge: transparent calc(50% - 0.8px), var(--line) 50%, transparent calc(50% + 0.8px);
  border: 1px solid var(--line);
  border-radius: 2px;
  background:
    linear-gradient(to top right, var(--edge)) left top / 50% 55% no-repeat,
    linear-gradient(to top left, var(--edge)) right top / 50% 55% no-repeat
    #f5e6bf;
}

.envelope.silent { --line: #641a17; background-color: #b5453c; }
.envelope.spare { border: 1px dashed #b5a57f; background: var(--cream); }

figcaption { display: flex; flex-wrap: wrap; justify-content: center; gap: 0.25rem 1.5rem; color: var(--muted-foreground); font-size: 0.95rem; font-style: italic; }
figcaption > span { display: flex; align-items: center; gap: 0.45rem; }
figcaption .envelope { width: 22px; height: 14px; }

/* A letter that has just changed hands drops onto its new pile. */
.envelope.fresh { box-shadow: 0 0 0 2px #e2ac26; }

@media (prefers-reduced-motion: no-preference) {
  .envelope.fresh { animation: drop 0.6s ease-out; }
}

@keyframes drop {
  from { opacity: 0; transform: translateY(-3rem) rotate(-10deg); }
}
