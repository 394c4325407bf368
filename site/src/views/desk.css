.desk { display: grid; grid-template-columns: minmax(0, 1fr); gap: 2rem; }
.welcome { margin: -0.75rem 0 -1rem; text-align: center; }
.welcome button { text-decoration: underline; }

.totals { display: grid; grid-template-columns: repeat(4, 1fr); row-gap: 1rem; margin: 0; text-align: center; }
.totals div { display: flex; flex-direction: column-reverse; justify-content: flex-end; padding: 0 0.75rem; }
.totals div + div { border-left: 1px solid var(--rule); }
.totals dd { margin: 0; font-size: 2.25rem; line-height: 1.15; }
.totals dd.silent { color: var(--wax); }
.totals dt { color: var(--muted-foreground); font-size: 1rem; font-style: italic; font-weight: normal; }
.progress { margin: -0.75rem 0; font-size: 1.1rem; text-align: center; }
.resend { margin: -0.75rem 0; text-align: center; }
.resend button { color: var(--wax); text-decoration: underline; }

@media (max-width: 40rem) {
  .totals { grid-template-columns: 1fr 1fr; }
  .totals div:nth-child(3) { border: 0; }
  .totals dd { font-size: 1.75rem; }
}
