// Sets of currents, for working out which prices a timeline that gives no current leaves open.

pub type Current = Int where it >= 0

// Both ends are included. It's empty if `high` is below `low`.
pub data Span { low: Current, high: Int }

pub const every_current = Span { low: 0, high: Int.max_value() }

pub spec fn Span.has(self, current: Current) -> Bool { @low <= current <= @high }

// The spans are kept in order, so that a tariff with many tiers doesn't take quadratic time.
pub type Currents { spans: List<Span> }
  claim every span in @spans { span.low <= span.high }
  claim every i, span in @spans {
    every earlier in 0..i { @spans[earlier].high < span.low }
  }

pub spec fn Currents.has(self, current: Current) -> Bool {
  any span in @spans { span.has(current) }
}

pub fn Currents.all() -> Currents {
  claim every current: Current { result.has(current) }

  Currents { spans: [every_current] }
}

pub fn Currents.is_empty(self) -> Bool {
  claim result == every current: Current { not @has(current) }

  @spans.is_empty()
}

pub fn Currents.overlaps(self, span: Span) -> Bool {
  claim result == any current: Current { @has(current) and span.has(current) }

  (from, to) = @touched_by(span)
  from < to
}

pub fn Currents.remove(edit self, span: Span) {
  claim every current: Current {
    @has(current) == ((old self).has(current) and not span.has(current))
  }

  (from, to) = @touched_by(span)
  if from >= to { return }

  low = @spans[from].low
  high = @spans[to - 1].high
  var rest = List<Span>()
  if low < span.low { rest.push(Span { low, high: span.low - 1 }) }
  if span.high < high { rest.push(Span { low: span.high + 1, high }) }
  @spans.replace_range(from, to, rest)
}

// The range of positions whose spans share a current with this one.
fn Currents.touched_by(self, span: Span) -> (Int, Int) {
  if span.high < span.low { return (0, 0) }
  (
    @spans.partition_point(each => each.high < span.low),
    @spans.partition_point(each => each.low <= span.high),
  )
}
