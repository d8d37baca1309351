// Times are whole minutes since midnight on paving day.

pub const minutes_per_day = 24 * 60

// It includes the minute `from`, and ends just before the minute `to`.
pub data Span { from: Int, to: Int }

pub fn Span.has(self, minute: Int) -> Bool { @from <= minute < @to }
pub fn Span.minutes(self) -> Int { @to - @from }

// Some of the day's minutes. The spans are in order with gaps between them, so no minute is counted
// twice, and a notice never reads "9:00 to 9:30 and 9:30 to 10:00".
pub type Hours { pub readonly spans: List<Span> }
  claim every span in @spans { span.from < span.to }
  claim every later in 0..@spans.size {
    every earlier in 0..later { @spans[earlier].to < @spans[later].from }
  }

pub fn Hours.new() -> Hours { Hours { spans: [] } }

pub fn Hours.has(self, minute: Int) -> Bool { @spans.any(span => span.has(minute)) }
pub fn Hours.is_empty(self) -> Bool { @spans.is_empty() }
pub fn Hours.minutes(self) -> Int { @spans.sum(span => span.minutes()) }

// Spans have to be added in the order that they begin.
pub fn Hours.add(edit self, span: Span) {
  require span.from < span.to and if @spans.last() is some(last) { last.from <= span.from }
  claim every minute: Int { @has(minute) == ((old self).has(minute) or span.has(minute)) }

  last = @spans.size - 1
  if last >= 0 and span.from <= @spans[last].to {
    @spans[last].to = max(@spans[last].to, span.to)
  } else {
    @spans.push(span)
  }
}

pub fn union(all: [Hours]) -> Hours {
  claim every minute: Int { result.has(minute) == all.any(hours => hours.has(minute)) }

  spans = all.flat_map(hours => hours.spans).sorted_by(span => span.from)
  var merged = Hours()
  for at, span in spans {
    invariant every minute: Int { merged.has(minute) == spans[..at].any(it => it.has(minute)) }

    merged.add(span)
  }

  merged
}

test "spans that touch or overlap become one" {
  var hours = Hours()
  for (from, to) in [(0, 5), (5, 9), (6, 7), (10, 12)] { hours.add(Span { from, to }) }
  expect hours.spans == [Span { from: 0, to: 9 }, Span { from: 10, to: 12 }]
  expect hours.minutes() == 11
}
