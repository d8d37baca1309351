import ./clock
import ./drawing
import ./selection

pub table Screen | title: Str {
  sheet          | "Plan sheet"
  addresses      | "Addresses"
  notices        | "Door notices"
  crew           | "Crew sheet"
}

pub var screen = Screen.sheet

pub fn go_to(next: Screen) {
  drawing.cancel()
  @screen = next
}

pub fn show_on_map(address: Size, minute: Int) {
  @screen = :sheet
  selection.select_address(address)
  clock.set(minute)

  // On a phone, the map may have scrolled out of sight.
  Window.scroll_into_view("map")
}
