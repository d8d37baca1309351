import ../wording

// A time that's never broken before its AM or PM, where a line of the sidebar has to wrap.
pub view Time(minute: Int) {
  <span class="unbroken">{wording.on_clock(minute)}</span>{wording.day_suffix(minute)}
}
