// Stretches of one day, in minutes from its midnight.

pub const minutes_in_day = 24 * 60

pub type Minute = Int where 0 <= it <= minutes_in_day

// It includes the minute `from`, and ends as the minute `until` begins.
pub data Span { from: Minute, until: Minute } where from < until

pub fn Span.has(self, minute: Int) -> Bool { @from <= minute < @until }

pub fn covers(spans: [Span], minute: Int) -> Bool { spans.any(span => span.has(minute)) }

pub proof fn empty_if_nothing_is_covered(spans: [Span]) {
  claim spans.is_empty() == every minute in 0..minutes_in_day { not covers(spans, minute) }

  if spans.first() is some(span) { prove covers(spans, span.from) }
}

// The first minute that's covered, from this one on.
pub fn first_covered(spans: [Span], from: Int) -> Int? {
  claim if result is some(first) { first >= from and covers(spans, first) }
  claim every minute in from..(result else minutes_in_day) { not covers(spans, minute) }

  spans.filter(span => span.until > from).map(span => max(span.from, from)).min()
}

pub fn intersection(left: [Span], right: [Span]) -> List<Span> {
  claim every minute: Int {
    covers(result, minute) == (covers(left, minute) and covers(right, minute))
  }

  var shared = List<Span>()
  for one in left {
    for other in right {
      (from, until) = (max(one.from, other.from), min(one.until, other.until))
      if from < until { shared.push(Span { from, until }) }
    }
  }

  shared
}

// The minutes that pass the test, in order, and in as few spans as will hold them.
pub fn spans_where(test: pure fn(Int) -> Bool) -> List<Span> {
  claim every minute in 0..minutes_in_day { covers(result, minute) == test(minute) }

  var spans = List<Span>(), from = 0
  for minute in 0..minutes_in_day {
    invariant 0 <= from <= minute and every passed in from..minute { test(passed) }
    invariant every other in 0..minutes_in_day {
      covers(spans, other) == (other < from and test(other))
    }

    if test(minute) { continue }
    if from < minute { spans.push(Span { from, until: minute }) }
    from = minute + 1
  }

  if from < minutes_in_day { spans.push(Span { from, until: minutes_in_day }) }
  spans
}
