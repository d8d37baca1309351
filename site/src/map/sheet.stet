// The plan sheet, with its layers from the bottom up.
import ./buildings { Buildings }
import ./geometry { sheet_height, sheet_width }
import ./pavement { PassArrows, Pavement, Paver }
import ./scenery { Grounds, NorthArrow, ScaleBar, StreetLines }
import ./title_block { Legend, TitleBlock }

pub view Sheet() {
  <svg
    class="sheet"
    viewBox="0 0 {sheet_width} {sheet_height}"
    role="img"
    aria-label="Map of Millbrook"
  >
    <Grounds/>
    <Pavement/>
    <StreetLines/>
    <Buildings/>
    <PassArrows/>
    <Paver/>
    <NorthArrow/>
    <ScaleBar/>
    <Legend/>
    <TitleBlock/>
    <rect class="border" width={sheet_width} height={sheet_height}/>
  </svg>
}
