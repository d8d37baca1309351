@import "stet/look";
@import "./styles/sheet.css";
@import "./styles/timeline.css";
@import "./styles/sidebar.css";

@palette { color: #1f4e79; gray: warm }

:root {
  --radius: 3px;
  --spacing: 3.5px;
  --font-size: 14px;
  --lettering: "Arial Narrow", "Liberation Sans Narrow", "Roboto Condensed", sans-serif-condensed, sans-serif;
  --desk: #e9e5da;
  --paper: #fdfbf4;
  --ink: #1e2832;
  --pencil: #5f6770;
  --rule: #cfcabb;
  --blue: #1460b8;
  --hot: #f4511e;
  --warm: #ffc35c;
  --asphalt: #3a4149;
  --alarm: #b5123e;
  --go: #12773f;
}

p { margin: 0 }
h1, h2, h3 { margin: 0; font-family: var(--lettering); font-weight: bold; letter-spacing: 0.06em; text-transform: uppercase }

.planner { display: grid; grid-template: auto minmax(0, 1fr) / minmax(0, 1fr) 370px; height: 100dvh; background: var(--desk); color: var(--ink) }
.planner > main { display: grid; grid-template: auto minmax(0, 1fr) auto / minmax(0, 1fr) }
.top { grid-column: 1 / -1; display: flex; align-items: center; gap: 8px 20px; padding: 6px 14px; background: var(--paper); border-bottom: 2px solid var(--ink) }
.top h1 { font-size: 20px; white-space: nowrap }
.toolbar { display: flex; align-items: center; gap: 12px; height: 44px; padding: 6px 10px 0 }
.address-status { flex: none; border: 1px solid; line-height: 1.15 }
.address-status span { display: block; font-weight: normal }
.hint { flex: 1; font-size: 13px; line-height: 1.2 }
.drawing { display: grid; place-items: center; container-type: size; margin: 10px }
.drawing > * { width: min(100cqw, 100cqh * 1600 / 950) }

/* These would otherwise cover the title block. */
.drawing .zoomable-buttons { bottom: 18.5% }
