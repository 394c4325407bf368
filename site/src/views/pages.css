.album { display: grid; grid-template-columns: 13rem minmax(0, 52rem); justify-content: center; align-items: start; gap: 2rem; }
.index { display: grid; grid-template-columns: minmax(0, 1fr); gap: 1rem; }
.writers { gap: 0; border: 0; box-shadow: none; }
.writers :global([role="tab"]) { padding-inline: 0.75rem; border: 0; box-shadow: none; }
.writers :global([aria-selected="true"]) { background: var(--cream); box-shadow: inset 0 0 0 1px var(--gilt); }
.writers .entry { padding-block: 0.2rem; text-align: left; }
.sheets { margin: 0; padding: 0; }

.leaf { padding: 3.25rem clamp(1.5rem, 4vw, 3rem); outline: 3px double var(--gilt); outline-offset: -1rem; text-align: center; overflow-wrap: anywhere; }
.leaf + .leaf { margin-top: 2rem; }
.leaf h2 { color: var(--navy); font-size: clamp(1.9rem, 5vw, 2.75rem); line-height: 1.15; }
.from { margin-top: 1rem; color: var(--muted-foreground); font-size: 1.15rem; font-style: italic; }
.greeting { max-width: 28rem; margin: 0 auto; }
.notes { margin-top: 0.75rem; padding: 0.4rem 0.75rem; border-block: 1px solid var(--gilt); color: var(--wax); }

.flourish { display: flex; align-items: center; justify-content: center; gap: 0.75rem; margin: 0.75rem 0; color: var(--gilt); }
.flourish::before, .flourish::after { content: ""; width: 5rem; border-top: 1px solid; }

.portraits { display: flex; flex-wrap: wrap; justify-content: center; gap: 1.75rem 0; margin: 2rem 0 0; padding: 0; list-style: none; }
.portraits li { display: flex; flex-direction: column; align-items: center; width: 33.3%; margin: 0; padding: 0 0.4rem; line-height: 1.3; break-inside: avoid; }
.portraits h3 { font-size: 1.2rem; }
.portraits .reason { color: var(--navy); font-size: 1rem; }
.shared { color: var(--muted-foreground); font-size: 0.85rem; font-variant: small-caps; }
.address { font-size: 0.9rem; white-space: pre-line; }
.silence { color: var(--wax); font-size: 0.85rem; }

.frame { position: relative; display: flex; margin: 4px 0 0.6rem; }
.frame .cameo { background: radial-gradient(ellipse at 50% 35%, #f6ebcd, #d9c396); color: #5b4526; font-size: 1.7rem; }
.emblem { position: absolute; right: -0.6rem; bottom: -0.1rem; display: grid; place-items: center; width: 1.75rem; height: 1.75rem; border: 2px solid var(--cream); border-radius: 50%; background: var(--navy); color: var(--cream); font-size: 0.8rem; }
.postmark { position: absolute; top: 0; left: 75%; padding: 0 0.35rem; border: 1px solid; border-radius: 2px; background: var(--cream); color: var(--navy); font-size: 0.85rem; white-space: nowrap; rotate: -8deg; }

@media screen and (max-width: 52rem) {
  .album { grid-template-columns: minmax(0, 1fr); gap: 1rem; }
  .writers { flex-direction: row; overflow-x: auto; }
  .leaf { padding-inline: 1rem; outline-offset: -0.5rem; }
  .portraits li { width: 50%; }
}

/* Twelve names fit on a sheet, and each writer starts a new one. */
@media print {
  .album { display: block; }
  .index { display: none; }
  .leaf { padding: 2.25rem 2rem; box-shadow: none; print-color-adjust: exact; box-decoration-break: clone; }
  .leaf + .leaf { margin: 0; break-before: page; }
  .from { margin-top: 0.25rem; }
  .leaf:has(.notes) .flourish { display: none; }
  .notes { margin-top: 0.4rem; padding-block: 0.2rem; font-size: 0.9rem; line-height: 1.25; }
  .portraits { margin-top: 1rem; row-gap: 0.6rem; }
  .portraits .reason { font-size: 0.85rem; }
  .frame { margin-bottom: 0.3rem; }
  .frame .cameo { font-size: 1.1rem; }
  .emblem { right: -0.7rem; bottom: -0.2rem; width: 1.35rem; height: 1.35rem; font-size: 0.6rem; }
}
