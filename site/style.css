@import "stet/look";
@import "./styles/sheet.css";

@palette { color: #1f4e79; gray: warm }

:root {
  --radius: 3px;
  --spacing: 3.5px;
  --font-size: 14px;
  --lettering: "Arial Narrow", "Liberation Sans Narrow", "Roboto Condensed", sans-serif-condensed, sans-serif;
  --desk: #e9e5da;
  --paper: #fdfbf4;
  --ink: #1e2832;
  --pencil: #5f6770;
  --rule: #cfcabb;
  --blue: #1460b8;
}
