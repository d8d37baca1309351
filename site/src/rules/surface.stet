// What a panel is like at one minute.
import ./span { Span }

// A milled surface is rough, but cars can use it.
pub type Surface = untouched | milled | hot | open

pub fn surface(closed: Span?, minute: Int) -> Surface {
  span = closed else return :untouched
  if minute < span.from { :milled } else if minute < span.to { :hot } else { :open }
}
