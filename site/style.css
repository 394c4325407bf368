@import "stet/look";

@palette { color: #24405e; gray: warm }

:root {
  --font-sans: "Iowan Old Style", "Palatino Linotype", Palatino, Georgia, "Liberation Serif", serif;
  --font-heading: var(--font-sans);
  --font-size: 1rem;
  --radius: 3px;
}

/* The page is ink on paper, so it stays light on a dark device. */
:root:has(.light) {
  --background: #f0e8d6;
  --foreground: #2b241c;
  --muted-foreground: #675a48;
  --muted: #ebe1ca;
  --accent: #ebe1ca;
  --secondary: #ece1c6;
  --card: var(--cream);
  --input: #857657;
  --selected: #fbecb4;
  --primary-text: var(--navy);
  --popover: var(--cream);
  --border: var(--rule);
  --cream: #fffaec;
  --rule: #d6c7a5;
  --navy: #24405e;
  --gilt: #b08d42;
  --wax: #9c2f2a;
}

h1, h2, h3, p { margin: 0; }
h1, h2, h3 { font-weight: normal; letter-spacing: 0; }
h2 { font-size: 1.6rem; }

.app > main { max-width: 80rem; margin: 0 auto; padding: 1.75rem clamp(0.75rem, 3vw, 2rem) 5rem; }

/* The masthead is the yearbook's cloth cover. */
.masthead { padding: 1.5rem 1rem 1.25rem; background: var(--navy); color: var(--cream); text-align: center; }
.masthead h1 { font-size: clamp(2rem, 6vw, 3rem); line-height: 1.2; }
.masthead em, .masthead .eyebrow { color: #e3c888; }
.masthead .muted { color: #d5dbe3; font-style: italic; }

.eyebrow { font-size: 0.8rem; letter-spacing: 0.18em; text-transform: uppercase; overflow-wrap: anywhere; }
.paper { border: 1px solid var(--rule); background: var(--cream); box-shadow: 0 1px 3px #4a381a1f; }
.reason { color: var(--muted-foreground); font-size: 0.9rem; font-style: italic; }
.reason.stranger { color: #8a5200; text-decoration: underline dotted; }

.seal {
  display: inline-block;
  flex: none;
  width: 0.6rem;
  height: 0.6rem;
  border-radius: 50%;
  background: radial-gradient(circle at 35% 30%, #c9574d, var(--wax) 65%);
  print-color-adjust: exact;
}

/* An oval frame, where a yearbook would have a portrait. */
.cameo {
  flex: none;
  width: 2.4em;
  height: 3em;
  border-radius: 50%;
  outline: 1px solid var(--gilt);
  outline-offset: 2px;
  background: var(--navy);
  color: var(--cream);
  font-size: 0.9rem;
  font-weight: normal;
  print-color-adjust: exact;
}

/* A name, with its reason underneath. */
.entry { display: grid; line-height: 1.25; overflow-wrap: anywhere; }
.entry.moved { background: var(--selected); }
.line { display: flex; align-items: center; gap: 0.4rem; }

.toolbar {
  position: sticky;
  top: 0;
  z-index: 5;
  display: flex;
  align-items: center;
  padding: 0 max(clamp(0.75rem, 3vw, 2rem), 50% - 38rem);
  border-top: 3px solid var(--gilt);
  border-bottom: 1px solid var(--rule);
  background: var(--cream);
}

.toolbar [role="tablist"] { min-width: 0; margin: 0; border: 0; box-shadow: none; }
.toolbar [role="tab"] { min-height: 2.75rem; font-size: 1.1rem; }
.section { margin: 0; padding: 0; }
.history { display: flex; margin-left: auto; }

/* A dialog whose heading and buttons stay in place while its middle scrolls. */
dialog.slip { display: flex; flex-direction: column; gap: 1rem; width: min(42rem, 100vw - 1rem); max-width: none; }
dialog.slip > * { margin: 0; }
dialog.slip > header { display: grid; justify-content: stretch; gap: 0.4rem; }
dialog.slip h2 { font-size: 1.6rem; }
dialog.slip .scrolls { overflow-y: auto; }
dialog.slip > footer { display: flex; flex-wrap: wrap; justify-content: flex-end; gap: 0.5rem; }

/* Messages keep clear of a dialog's buttons: beside it if there's room, and otherwise at the top. */
dialog.slip .toasts { --toasts-inset: 1rem 1rem auto auto; }

@media (min-width: 72rem) {
  dialog.slip .toasts { --toasts-inset: auto 1rem 1rem auto; max-width: calc((100vw - 42rem) / 2 - 2rem); }
}

@media print {
  :root:has(.light) { --background: white; }
  .masthead, .toolbar, .toasts { display: none; }
  .app > main { padding: 0; }
}
