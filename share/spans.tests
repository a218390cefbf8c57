import time

pub fn clock(text: Str) -> time.TimeOfDay { time.TimeOfDay.parse(text) else panic("not a time") }

// Writes spans as in "07:30-10:00 13:00-14:30", which tests can compare at a glance.
pub fn written(spans: [Span]) -> Text {
  spans.map(span => "{written_minute(span.from)}-{written_minute(span.until)}").join(" ")
}

fn written_minute(minute: Int) -> Text { "{(minute / 60).zero_pad(2)}:{(minute % 60).zero_pad(2)}" }

test "spans that only touch have no time in common" {
  morning = Span { from: 480, until: 720 }
  expect intersection([morning], [Span { from: 720, until: 900 }]).is_empty()
  expect written(intersection([morning], [Span { from: 719, until: 900 }])) == "11:59-12:00"
}

test "the first and the last minute of the day both count" {
  expect written(spans_where(_ => true)) == "00:00-24:00"
  expect written(spans_where(minute => minute == 0 or minute == 1439)) == "00:00-00:01 23:59-24:00"
  expect spans_where(_ => false).is_empty()
}

test "spans come out in order, with a gap between each two" (scattered: List<Span>) {
  tidy = spans_where(minute => covers(scattered, minute))
  for i in 1..max(1, tidy.size) { expect tidy[i - 1].until < tidy[i].from }
}
