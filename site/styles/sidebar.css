.sidebar { display: flex; flex-direction: column; overflow-y: auto; background: var(--paper); border-left: 1px solid var(--ink) }
.sidebar > section { display: flex; flex: none; flex-direction: column; gap: 6px; padding: 10px 14px }
.sidebar > section + section { border-top: 1px solid var(--ink) }
.sidebar header { display: flex; align-items: center; gap: 4px }
.sidebar h2 { margin-right: auto; font-size: 15px }
.sidebar .unbroken { white-space: nowrap }

.sidebar > .passes { flex: 1 1 0; min-height: 180px; padding-bottom: 0; outline: none }
.passes .pass-list { flex: 1; gap: 0; margin: 0 -14px; overflow-y: auto }
.passes .pass-list > li { gap: 0; padding: 0 4px 0 0; border: 0; border-top: 1px solid var(--rule); border-radius: 0; background: var(--paper) }
.pass { display: grid; flex: 1; grid-template: 1fr 15px / 1fr minmax(40px, auto) auto; align-items: center }
.pass .icon { justify-self: end }
.pass .time-held { grid-column: 2 / -1; justify-self: end; font: bold 12px/15px var(--lettering); white-space: nowrap }
.pass .pass-summary { display: grid; grid-row: span 2; grid-template-columns: auto 1fr; align-content: center; align-items: center; gap: 0 5px; padding: 1px 0; line-height: 15px; text-align: left }
.pass-summary small { color: var(--pencil); font-size: 12px }
.pass-number { grid-row: span 3; width: 24px; border: 1.5px solid; border-radius: 50%; background: white; font: bold 14px/21px var(--lettering); text-align: center }
.pass.selected .pass-number { border-color: var(--blue); background: var(--blue); color: white }
.passes .pass-list > li:has(.selected), .pass-editor { background: #e9f1fb }
.pass-editor .summary, .impact, #widths { font-size: 12px; line-height: 16px }
.holds { max-height: 88px; margin: 0; padding: 0; overflow-y: auto; list-style: none }
.holds li { margin: 0 }
.width-warning { display: flex; align-items: center; gap: 4px; color: var(--caution); font-size: 12px; font-weight: bold }
.width-warning svg { width: 12px; height: 12px }

/* These keep a line free for a warning, so that one that comes with a click moves nothing under it. */
.pass .pass-summary { min-height: 47px }
#widths { min-height: 32px }

.fields { display: grid; grid-template-columns: repeat(3, minmax(0, 1fr)); align-items: end; gap: 8px }
.fields label { gap: 2px; margin: 0; font-size: 12px }
.fields :is(input, select) { width: 100%; min-width: 0 }
.fields input { appearance: textfield }
.fields input::-webkit-inner-spin-button { display: none }
.fields .lunch select { padding-inline: 6px 24px }
#lunch-hours { align-content: center; min-height: 30px; font-size: 12px; line-height: 15px }
.fields .unit { flex: none; color: var(--pencil); font-size: 12px; font-weight: normal }

.protections .school { display: flex; align-items: center; gap: 4px }
.protections select { width: auto; height: 26px; min-height: 0; padding: 0 26px 0 6px; font-size: 12px }
.protections .protect { margin: 0 auto 0 0; font-size: 13px; font-weight: bold; white-space: nowrap }
.verdict { display: flex; align-items: center; gap: 7px; padding: 3px 8px; background: #e4f2e5; color: var(--go); font-size: 13px }
.verdict.broken { background: #fbe3e7; color: var(--alarm); font-weight: bold }
.verdict button { flex: none; margin-left: auto; color: inherit; font-size: inherit; font-weight: normal; text-decoration: underline }
.searching { display: flex; align-items: center; gap: 10px }
.searching progress { flex: 1 }

/* Beside the map, the list always has room for five rows. After midnight, their times take two lines. */
@media screen and (min-width: 981px) {
  .sidebar > .passes:has(.pass-list) { min-height: auto }
  .passes .pass-list { flex: 1 0 auto; height: calc(5 * 48px + 2px) }
  .overnight .pass-list:has(.width-warning) { height: calc(5 * 63px + 2px) }
}

/* A short window fits the selected pass's fields below those, and keeps the toasts off them. */
@media screen and (min-width: 981px) and (max-height: 820px) {
  .sidebar > section { gap: 3px; padding-top: 5px }
  .sidebar > section:not(.passes) { padding-bottom: 6px }
  .toasts { --toasts-inset: auto 386px 1rem auto }
}
