// How times, weights and distances are written, so that the map and the notices say them alike.
import ./rules/hold { Cause }
import ./rules/pass { Pass, pounds_per_ton }
import ./rules/span { Span, minutes_per_day }
import ./rules/streets { panel_feet }

pub const no_lunch = "No lunch in this plan"

fn twelve_hour(minute: Int) -> Int { (minute / 60 + 11) % 12 + 1 }

fn meridiem(minute: Int) -> Str {
  if minute % minutes_per_day < 12 * 60 { "AM" } else { "PM" }
}

pub fn hour(minute: Int) -> Text { "{twelve_hour(minute)} {meridiem(minute)}" }

pub fn on_clock(minute: Int) -> Text {
  "{twelve_hour(minute)}:{(minute % 60).zero_pad(2)} {meridiem(minute)}"
}

// A slow plan can run past midnight, and a notice has to say so.
pub fn day_suffix(minute: Int) -> Text {
  match minute / minutes_per_day {
    0 => ""
    1 => " next day"
    days => " {days} days later"
  }
}

pub fn time(minute: Int) -> Text { on_clock(minute) + day_suffix(minute) }

expect [0, 545, 720, 1439].map(time) == ["12:00 AM", "9:05 AM", "12:00 PM", "11:59 PM"]
expect [1440, 2940].map(time) == ["12:00 AM next day", "1:00 AM 2 days later"]

pub fn span(times: Span) -> Text { "{time(times.from)} – {time(times.to)}" }
pub fn spans(times: [Span]) -> Text { times.map(span).join(", ") }

pub fn duration(minutes: Int) -> Text {
  if minutes < 60 { return "{minutes} min" }
  if minutes % 60 == 0 { "{minutes / 60} h" } else { "{minutes / 60} h {minutes % 60} min" }
}

expect [0, 59, 60, 135].map(duration) == ["0 min", "59 min", "1 h", "2 h 15 min"]

pub fn ton_figure(pounds: Int) -> Text {
  tenths = (pounds * 10 + pounds_per_ton / 2) / pounds_per_ton
  "{(tenths / 10).with_commas()}.{tenths % 10}"
}

pub fn tons(pounds: Int) -> Text { "{ton_figure(pounds)} tons" }

expect [7200, 7299, 7300, 2_469_000].map(tons)
  == ["3.6 tons", "3.6 tons", "3.7 tons", "1,234.5 tons"]

pub fn inches(thickness: Int) -> Text { "{thickness / 4}{["", "¼", "½", "¾"][thickness % 4]} in" }

expect [7, 8].map(inches) == ["1¾ in", "2 in"]

// Surveyors write 325 feet along a street as 3+25.
pub fn station(panels: Int) -> Text {
  feet = panels * panel_feet
  "{feet / 100}+{(feet % 100).zero_pad(2)}"
}

expect [0, 13].map(station) == ["0+00", "3+25"]

pub fn extent(pass: Pass) -> Text {
  "{station(pass.from)} to {station(pass.to)} · {pass.feet().with_commas()} ft · {tons(pass.pounds())}"
}

pub table cause(lacking: Cause) -> Str {
  :paver  => "no way for the paver"
  :trucks => "no way for the trucks"
}

pub fn addresses(count: Int) -> Text { count.with_noun("address", "addresses") }
