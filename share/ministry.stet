// The closures of the whole ministry.
import json { Json }
import time { Date }
import ./calendar { Day }
import ./profile { Phrase }
import ./schedule { AdhaClosure }

pub const most_closures = 100

// A yearly closure has the dates of its first year.
pub data Dates { from: Date, through: Date, is_yearly: Bool = false }
  where from <= through, "A closure can't end before it begins.",
    not is_yearly or from.year == through.year, "A yearly closure has to lie within one year.",
    not is_yearly or not (is_leap_day(from) or is_leap_day(through)),
    "A yearly closure can't begin or end on 29 February."

fn is_leap_day(date: Date) -> Bool { date.month == 2 and date.day == 29 }

pub type Period = dates(Dates) | adha(AdhaClosure)

// It closes every office whose id isn't listed.
pub data Closure { reason: Phrase, period: Period, exempt_ids: List<Text> = [] }

// All of it is public, so the page is sent the saved row.
pub Closure is Json
