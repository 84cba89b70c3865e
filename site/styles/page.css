/* The frame of the page. */

html, body { background: var(--paper) }

.app {
  display: grid;
  grid-template-columns: minmax(0, 1fr) 310px;
  gap: 12px;
  grid-template-rows: auto auto 1fr;
  align-items: start;
  max-width: 1900px;
  margin: 0 auto;
  padding: 12px 16px 40px;
}

.app > main { display: grid; grid-template-columns: minmax(0, 1fr); gap: 12px; align-content: start }

.masthead { grid-column: 1 / -1; display: flex; flex-wrap: wrap; gap: 6px; align-items: center }
.masthead h1 { margin: 0 auto 0 0; font-size: 1.55rem; font-weight: 600; letter-spacing: 0 }
.masthead h1 i { font-weight: 400; color: var(--primary-text) }

.app :is(h2, h3) { font-family: var(--font-heading) }

.panel { background: var(--sheet); border: 1px solid var(--rule); border-radius: 10px }

.toast { overflow-wrap: anywhere }

.damaged { display: flex; flex-wrap: wrap; gap: 8px; align-items: center }
.damaged p { flex: 1 1 24rem; margin: 0 }

/* The dialog for prices and seasons */

.settings fieldset { display: grid; grid-template-columns: repeat(2, minmax(0, 1fr)); gap: 8px 12px; align-items: start }
.settings legend { font: 600 15px var(--font-heading); color: var(--primary-text) }
.cut-off { display: grid; gap: 6px }
.cut-off ul { columns: 2; margin: 0; overflow-wrap: anywhere }

/* The dialog for a proposal. Only its answer scrolls, so that the buttons stay in reach. */

.proposal[open] { display: flex; flex-direction: column; gap: 12px; width: 42rem; margin-top: 4dvh; max-height: 92dvh }
.proposal :is(h2, p, dl, dd, footer) { margin: 0 }
.proposal .answer { overflow-y: auto; font-size: 13px }
.proposal .answer > * { flex: none }
.past { display: grid; gap: 4px }
.past ul { margin: 0 }
.outcome { overflow-wrap: anywhere }
.proposal .totals { display: flex; flex-wrap: wrap; gap: 4px 32px }
.proposal .totals > div { display: block }
.totals dd { font: 600 22px var(--font-heading) }

/* On a phone the table's cards reach out past both its sides, and the answer would scroll to them. */
.proposal .data-table { margin-inline: 0 }

/* The tables */

.ledger { padding: 4px 12px 12px; font-size: 13px }
.ledger [role=tabpanel] > button { margin-top: 10px }
.badge[data-decision=leave_up] { background: color-mix(in srgb, var(--idle) 55%, transparent); color: var(--foreground) }
.badge[data-decision=must_clear] { background: color-mix(in srgb, var(--closed) 20%, transparent); color: var(--foreground) }

@media (width < 1240px) {
  .masthead > button:not(.icon) { gap: 4px; padding-inline: 7px; font-size: 13px }
}

@media (width < 1000px) {
  .app { grid-template-columns: minmax(0, 1fr); grid-template-rows: none; padding-inline: 8px }
}

@media (width < 700px) {
  .masthead { gap: 2px; justify-content: space-between }
  .masthead h1 { flex: 1 0 100%; font-size: 1.4rem }
}

/* Fingers need taller rows to take hold of. */
@media (pointer: coarse) {
  .app .timeline { --row: 24px }
}
