.report { grid-row: 1 / -1; padding: 16px; overflow-y: auto }
.address-table { --background: var(--paper); background: var(--paper) }
.day-strip { position: relative; width: 24vw; height: 22px; background: var(--desk) }
.print-bar { display: flex; flex-wrap: wrap; align-items: end; gap: 10px; margin-bottom: 16px }
.print-bar label { margin: 0 }
.print-bar .verdict { padding-block: 5px }

.notices { columns: 350px; gap: 16px }
.door-notice { display: grid; gap: 0.6em; margin: 0 0 16px; break-inside: avoid; padding: 0 1.4em 1.4em; border: 2px solid var(--ink); background: white }
.door-notice > * { margin: 0 }
.door-notice header { display: flex; justify-content: space-between; margin: 0 -1.4em 0.3em; padding: 0.6em 1.4em; border-bottom: 2px solid; background: #ff9a3c; font-family: var(--lettering); text-transform: uppercase }
.door-notice h2 { font-size: 2em }
.door-notice h3 { margin-top: 0.4em; font-size: 1em }
.street-hours { padding: 0.4em 0.7em; border: 2px solid; font-size: 1.3em; font-weight: bold; list-style: none; text-align: center }
.door-notice dl { display: block }
.door-notice dl div { display: grid; grid-template-columns: 1fr auto; gap: 0 1em; padding: 0.15em 0; border-top: 1px solid var(--rule); break-inside: avoid }
.door-notice dt { color: inherit; font: inherit }
.door-notice dd { grid-column: 2; margin: 0; text-align: right; font-variant-numeric: tabular-nums }
.door-notice footer { display: grid; gap: 0.6em; font-size: 0.93em }
.blank { display: inline-block; width: 14em; border-bottom: 1px solid }

.crew-sheet { display: grid; grid-template-columns: minmax(0, 1fr); gap: 0.6em; max-width: 1000px; padding: 1em 1.2em; border: 2px solid var(--ink); background: white; font-size: 13px }
.crew-sheet header { display: flex; flex-wrap: wrap; align-items: baseline; justify-content: space-between; font-family: var(--lettering); text-transform: uppercase }
.crew-sheet h2 { font-size: 2em }
.crew-sheet dl { display: flex; flex-wrap: wrap; gap: 0.4em 3em; margin: 0 }
.crew-sheet dl div { display: block }
.crew-sheet dd { margin: 0; font-size: 1.15em; font-weight: bold }
.crew-sheet .verdict { font-size: 1em }
.crew-sheet .lines { overflow-x: auto }
.crew-sheet table { width: 100%; margin: 0; font-size: 1em; font-variant-numeric: tabular-nums }
.crew-sheet :is(th, td) { padding: 0.35em 0.45em; border-bottom: 1px solid var(--rule); color: inherit; font-size: 1em; vertical-align: baseline; white-space: normal; overflow-wrap: normal }
.crew-sheet thead th { border-bottom: 2px solid var(--ink) }
.crew-sheet tr { break-inside: avoid }
.crew-sheet .number { text-align: right }
.crew-sheet .number + .number { padding-right: 2em }
.crew-sheet .clock { min-width: 5.4em }
.crew-sheet .unbroken { white-space: nowrap }
.crew-sheet .hold-line { background: #f1e9fb; font-weight: bold }
.crew-sheet :is(.lunch-line, .no-lunch) { background: #e0f2f4 }
.crew-sheet .no-lunch { padding: 3px 8px; font-weight: bold }

@media screen { .crew-sheet table { min-width: 720px } }

@media print {
  .top, .sidebar, .toolbar, .print-bar, .readout button, .drawing .zoomable-buttons { display: none }
  .planner .toasts { display: none }
  .planner, .planner > main, .workspace, .notices { display: block; height: auto; background: none }
  .planner { print-color-adjust: exact }
  .drawing { aspect-ratio: 1600 / 950 }
  .report { padding: 0; overflow: visible }
  .notices { columns: auto }

  .crew-sheet { display: block; padding: 0; border: 0; font-size: 12px }
  .crew-sheet > * + * { margin-top: 0.6em }
  .crew-sheet .lines { overflow: visible }

  /* Two columns fit the longest street on one page. */
  .door-notice dl { columns: 2; gap: 2em; font-size: 0.86em }
  .door-notice + .door-notice { break-before: page }
}
