// The plan sheet, with its layers from the bottom up.
import browser
import extra/zoomable { Zoomable }
import ../state/drawing
import ../state/selection
import ./buildings { Buildings, address_at }
import ./geometry { Point, sheet_height, sheet_width }
import ./pass_arrows { PassArrows }
import ./pavement { Pavement, StrandedMarks }
import ./paver { Paver }
import ./paver_route { PaverRoute }
import ./scenery { Grounds, NorthArrow, ScaleBar, StreetLines }
import ./title_block { Legend, TitleBlock }
import ./tools { Preview }
import ./way_out { WayOut }

pub view Sheet() {
  <div id="map" class="drawing">
    <Zoomable label="Plan sheet" most={5.0}>
      <svg
        class="sheet"
        class.over-street={drawing.hovered is not none}
        viewBox="0 0 {sheet_width} {sheet_height}"
        role="img"
        aria-label="Map of Millbrook"
        on.pointerdown={press(event)}
        on.pointermove={drawing.move_to(point_of(event))}
        on.pointerup={drawing.release()}
        on.pointercancel={drawing.cancel()}
        on.pointerleave={drawing.cancel()}
      >
        <Grounds/>
        <Pavement/>
        <StreetLines/>
        <Buildings/>
        <StrandedMarks/>
        <PassArrows><PaverRoute/><WayOut/></PassArrows>
        <Paver/>
        <Preview/>
        <NorthArrow/>
        <ScaleBar/>
        <Legend/>
        <TitleBlock/>
        <rect class="border" width={sheet_width} height={sheet_height}/>
      </svg>
    </Zoomable>
  </div>
}

fn point_of(event: PointerEvent) -> Point {
  Point { x: event.x * sheet_width / event.width, y: event.y * sheet_height / event.height }
}

fn is_extra_finger(event: PointerEvent) -> Bool {
  event.touch and browser.event_of(event.handle)?.as<browser.PointerEvent>()?.is_primary == false
}

fn press(event: PointerEvent) {
  if event.button != 0 { return }

  // A second finger means that the person is pinching, wherever the first one is.
  if is_extra_finger(event) { return drawing.cancel() }

  // A finger, unlike a mouse, would leave the focus in a field, with its entry unfinished.
  if document.active_element?.as<HTMLInputElement>() is some(field) { field.blur() }

  if address_at(point_of(event)) is some(address) { selection.select_address(address) }
  drawing.press(point_of(event))

  // The frame would otherwise take the stroke for a drag that pans the sheet.
  if drawing.is_stroking { event.stop_propagation() }
}
