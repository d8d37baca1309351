/* On a narrow screen the plan goes below the map, and the whole page scrolls. */
@media screen and (max-width: 980px) {
  .planner, .workspace { display: block; height: auto }
  .top { flex-wrap: wrap; gap: 0 8px }
  .drawing { aspect-ratio: 1600 / 950; margin-bottom: 16px }
  .sidebar { border-top: 1px solid var(--ink); border-left: 0 }
  .sidebar > .passes { flex: none; max-height: 60vh }
}

@media screen and (max-width: 640px) {
  .top h1 { flex: 1 0 70%; font-size: 18px }
  .top :is([role="tablist"], .undo-buttons) { order: 1 }
  .top [role="tablist"] { gap: 12px }
  .top [role="tab"] { font-family: var(--lettering) }
  .undo-buttons button { gap: 0; padding-inline: 10px; font-size: 0 }
  .undo-buttons svg { width: 18px; height: 18px }

  /* The first row's height is fixed, so that the map can't move under a finger as its words change. */
  .toolbar { flex-wrap: wrap; gap: 6px; height: auto; padding-right: 10px }
  .hint, .address-status { flex: 0 0 100%; order: -1; align-content: center; height: 40px }
  .hint:has(+ .address-status) { display: none }

  .timeline { display: grid; gap: 20px }
  .readout { grid-template-columns: 1fr auto; align-items: center; width: auto }
  .readout button { grid-area: 1 / 2; justify-self: end }
  .readout .time { font-size: 24px }
  .tracks { margin-left: 66px }
  .hour-marks span:not(:nth-child(3n + 1)) { display: none }
  .bar.laying { font-size: 10px }
}
