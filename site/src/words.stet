// How names, days and times are written, in the reader's language.
import locale
import messages { translate }
import time
import ../../share/calendar
import ../../share/profile { Bilingual }
import ../../share/spans { Minute, Span }
import ../../src/visits { OfficeDay }

table Say                             | text: Literal? {
  short_day(weekday: Text, day: Text) | `{weekday} {day}`
}

Say is translated

pub fn local(words: Bilingual) -> Text { words.in_language(locale.language()) }

pub fn office_name(office: OfficeDay) -> Text {
  if office.profile is some(profile) { local(profile.name) } else { translate("No longer listed") }
}

pub fn by_name(take offices: List<OfficeDay>) -> List<OfficeDay> {
  locale.sort_by(edit offices, office => office_name(office))
  offices
}

// Joins alternatives with "or", and leaves out any repeats.
pub fn either(texts: [Text]) -> Text {
  var different = List<Text>()
  for text in texts {
    if not different.has(text) { different.push(text) }
  }

  locale.list(different, :disjunction)
}

// As in "Mon Feb 8". It takes any Int, since callers count days forward from Ramadan's.
pub fn day_text(day: Int) -> Text {
  say(:short_day(locale.date(date(day), :short_weekday), locale.date(date(day), :month_and_day)))
}

// As in "Monday, February 8, 2027".
pub fn full_day_text(day: Int) -> Text { locale.date(date(day), :full) }

// As in "Mon Feb 8 or Tue Feb 9".
pub fn either_day_text(days: [calendar.Day]) -> Text { either(days.map(day => day_text(day))) }

pub fn minute_text(minute: Minute) -> Text {
  if minute == spans.minutes_in_day { return translate("midnight") }
  locale.time(time.TimeOfDay.from_ms_since_midnight(minute * 60_000))
}

pub fn span_text(span: Span) -> Text { range_text(minute_text(span.from), minute_text(span.until)) }

pub fn range_text(from: Str, to: Str) -> Text {
  if from == to { from } else { "{from} – {to}" }
}

pub fn moment_text(at: Moment) -> Text { locale.date_time(at, zone: "Asia/Riyadh") }

fn date(day: Int) -> time.Date { calendar.date_of(calendar.Day(day)) }
