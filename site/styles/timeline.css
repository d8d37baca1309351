.timeline { display: flex; gap: 8px; padding: 8px 22px 10px 14px; background: var(--paper); border-top: 1px solid var(--ink) }
.readout { display: grid; align-content: center; justify-items: start; gap: 3px; width: 150px }
.readout .time { font: bold 32px/1 var(--lettering) }
.readout .count { color: var(--go); font-weight: bold; font-size: 13px }
.readout .count.has-some { color: var(--alarm) }
.readout .count + p { font-size: 13px }

.tracks { position: relative; flex: 1; margin-left: 76px; font: 13px var(--lettering) }
.hour-marks { position: relative; height: 22px }
.hour-marks span { position: absolute; bottom: 0; padding-left: 3px; border-left: 1px solid var(--pencil); color: var(--pencil); white-space: nowrap }
.track { position: relative; min-height: 22px; line-height: 21px; border-top: 1px solid var(--rule) }
.track-label { position: absolute; top: 50%; right: calc(100% + 10px); translate: 0 -50%; white-space: nowrap }
.bar { position: absolute; top: 3px; bottom: 3px; min-width: 2px; overflow: hidden; line-height: 15px; text-align: center }
.bar.cooling { background: #ffe3b0 }
.bar.laying { background: #c93c0c; color: white; font-weight: bold; box-shadow: -1px 0 var(--paper) }
.bar.hold { top: 1px; bottom: 1px; container-type: inline-size; background: repeating-linear-gradient(135deg, var(--held) 0 4px, #b791e6 4px 6px) }
.bar.hold span { padding: 0 3px; background: var(--held); color: white; font-weight: bold; line-height: 19px }
@container (width < 32px) { .bar.hold span { display: none } }
.bar.lunch { top: 1px; bottom: 1px; display: grid; place-content: center; container-type: inline-size; background: var(--lunch); color: white }
.bar.lunch svg { width: 13px; height: 13px }
@container (width < 13px) { .bar.lunch svg { display: none } }
.bar.protected { top: 1px; bottom: 1px; border: 1px solid var(--go); background: #d9eddc }
.bar.outage { top: 6px; bottom: 6px; background: var(--alarm) }
.chart { display: block; width: 100%; height: 32px; margin-top: 4px; overflow: visible }
.chart path { fill: #b5123e30; stroke: var(--alarm); vector-effect: non-scaling-stroke }
.peak { position: absolute; top: 1px; left: 3px; line-height: 1.2; color: var(--alarm) }

.needle { position: absolute; top: 0; bottom: -4px; width: 2px; margin-left: -1px; background: var(--blue) }
.needle::before {
  content: "◂ ▸";
  position: absolute;
  top: -15px;
  left: -17px;
  width: 36px;
  border-radius: 10px;
  background: var(--blue);
  color: white;
  line-height: 20px;
  text-align: center;
}
.tracks:has(input:focus-visible) .needle::before { outline: 2px solid var(--blue); outline-offset: 2px }

/* The slider is unseen. It overhangs by half of its thumb, which puts the thumb's middle on the needle. */
.tracks input { position: absolute; top: -16px; left: -18px; width: calc(100% + 36px); max-width: none; height: calc(100% + 16px); margin: 0; padding: 0; appearance: none; opacity: 0; cursor: ew-resize }
.tracks input::-webkit-slider-thumb { appearance: none; width: 36px; height: 140px; border: 0 }
.tracks input::-moz-range-thumb { width: 36px; height: 140px; border: 0 }
