// The legend and the day's totals, along the foot of the sheet.
import ../rules/surface { Surface }
import ../state/desk
import ../wording
import ./buildings { Flag }
import ./geometry { Point }
import ./pavement { StrandedDot }
import ./paver { HeldTag }
import ./paver_route { Trail }

pub view TitleBlock() {
  <g class="title-block" transform="translate(1020 790)">
    <rect width="580" height="160"/>
    <path d="M0 76h580 M0 118h580 M290 76v84 M490 0v76"/>
    <text class="caption" x="14" y="20">"Town of Millbrook · Department of Public Works"</text>
    <text class="title" x="14" y="51">"Resurfacing access plan"</text>
    <text class="caption" x="508" y="20">"Sheet"</text>
    <text class="title" x="510" y="51">"C-1"</text>
    <Figure x={0} y={97} label="Asphalt" figure={wording.tons(desk.plan.sequence.pounds())}/>
    <Figure
      x={0}
      y={138}
      label="Longest cut off"
      figure={wording.duration(desk.day.longest_outage())}
    />
    <Figure
      x={290}
      y={97}
      label="All laid"
      figure={desk.day.paving_ends().map(wording.time) else "—"}
    />
    <Figure
      x={290}
      y={138}
      label="All open"
      figure={desk.day.all_open().map(wording.time) else "—"}
    />
  </g>
}

view Figure(x: Int, y: Int, label: Str, figure: Str) {
  <text class="caption" x={x + 14} y={y}>{label}</text>
  <text class="figure" x={x + 278} y={y}>{figure}</text>
}

table meaning(surface: Surface) -> Str {
  :untouched => "No work"
  :milled    => "Milled"
  :hot       => "Hot, closed"
  :open      => "Cool, open"
}

pub view Legend() {
  <g class="legend" transform="translate(290 917)">
    for surface in Surface.all key surface {
      <g transform="translate({Int(surface) * 142} 0)">
        <rect class="surface-{surface.name}" y="-11" width="32" height="22"/>
        <text x="40">{meaning(surface)}</text>
      </g>
    }
    <Trail points={[Point { x: 4.0, y: -28.0 }, Point { x: 28.0, y: -28.0 }]}/>
    <text x="40" y="-28">"Paver's route"</text>
    <HeldTag at={Point { x: 192.0, y: -28.0 }}/>
    <text x="230" y="-28">"Crew forced to stand"</text>
    <StrandedDot at={Point { x: 442.0, y: -28.0 }}/>
    <text x="466" y="-28">"Pavement that's walled in"</text>
    <Flag at={Point { x: 584.0, y: 0.0 }}/>
    <text x="602">"No way out"</text>
  </g>
}
