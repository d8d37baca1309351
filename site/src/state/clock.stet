// The minute that the map shows.
import ../rules/span { Span }
import ./desk

const quitting_time = 17 * 60

var chosen = 11 * 60 + 30
pub var is_playing = false

// The clock runs over whole hours, from before the paver starts until every street is open.
pub live range = Span {
  from: max(desk.plan.start - 1, 0) / 60 * 60,
  to: max(desk.day.all_open() else desk.plan.start + 1, quitting_time).round_up(60),
}

pub live minute = @chosen.clamp(@range.from, @range.to)
pub live snapshot = desk.day.at(@minute)

pub fn set(time: Int) {
  @is_playing = false
  @chosen = time
}

pub fn toggle_play() {
  if @minute == @range.to { @chosen = @range.from }
  @is_playing = not @is_playing
}

task play {
  run while @is_playing

  while @minute < @range.to {
    await sleep(40ms)
    @chosen = @minute + 1
  }

  @is_playing = false
}
