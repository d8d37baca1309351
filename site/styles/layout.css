p { margin: 0 }
h1, h2, h3 { margin: 0; font-family: var(--lettering); font-weight: bold; letter-spacing: 0.06em; text-transform: uppercase }

.planner { display: grid; grid-template: auto minmax(0, 1fr) / minmax(0, 1fr) 370px; height: 100dvh; background: var(--desk); color: var(--ink) }
.workspace { display: grid; height: 100%; margin: 0; padding: 0; grid-template: auto minmax(0, 1fr) auto / minmax(0, 1fr) }
.top { grid-column: 1 / -1; display: flex; align-items: center; gap: 8px 20px; padding: 6px 14px; background: var(--paper); border-bottom: 2px solid var(--ink) }
.top h1 { font-size: 20px; white-space: nowrap }
.top [role="tablist"] { margin: 0; border: 0; box-shadow: none }
.undo-buttons { display: flex; margin-left: auto }
.toolbar { display: flex; align-items: center; gap: 12px; height: 44px; padding: 6px 124px 0 10px }
.address-status { flex: none; border: 1px solid; line-height: 1.15 }
.address-status span { display: block; font-weight: normal }
.time-held { color: var(--held); font-weight: bold }
.hint { flex: 1; font-size: 13px; line-height: 1.2 }
.drawing { position: relative; display: grid; place-items: center; container-type: size; margin: 10px }
.drawing > div { position: static; width: min(100cqw, 100cqh * 1600 / 950) }

/* The zoom buttons go at the end of the toolbar, where they cover nothing on the sheet. */
.drawing .zoomable-buttons { inset: -44px 0 auto auto }

dialog.help { width: min(960px, 94vw); max-width: none }
dialog.confirm :is(h1, h2, h3) { letter-spacing: normal; text-transform: none }
