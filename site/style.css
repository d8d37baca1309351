@import "stet/look";
@import "./styles/layout.css";
@import "./styles/sheet.css";
@import "./styles/timeline.css";
@import "./styles/sidebar.css";
@import "./styles/reports.css";
@import "./styles/narrow.css";

@palette { color: #1f4e79; gray: warm }

:root {
  --radius: 3px;
  --spacing: 3.5px;
  --font-size: 14px;
  --lettering: "Arial Narrow", "Liberation Sans Narrow", "Roboto Condensed", sans-serif-condensed, sans-serif;
  --desk: #e9e5da;
  --paper: #fdfbf4;
  --ink: #1e2832;
  --pencil: #5f6770;
  --rule: #cfcabb;
  --blue: #1460b8;
  --hot: #f4511e;
  --warm: #ffc35c;
  --asphalt: #3a4149;
  --alarm: #b5123e;
  --caution: #944b00;
  --go: #12773f;
  --held: #6b2fb3;
  --lunch: #0a7080;
}
