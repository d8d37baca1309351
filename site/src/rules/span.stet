// Times are whole minutes since midnight on paving day.

pub const minutes_per_day = 24 * 60

// It includes the minute `from`, and ends just before the minute `to`.
pub data Span { from: Int, to: Int }

pub fn Span.has(self, minute: Int) -> Bool { @from <= minute < @to }
pub fn Span.minutes(self) -> Int { @to - @from }

pub fn total_minutes(spans: [Span]) -> Int { spans.sum(span => span.minutes()) }
