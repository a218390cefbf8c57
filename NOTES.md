# Notes

## Rules that always hold
Who may do what:
- Anyone can read the directory, the dates and the closures, and plan a visit, with no account. Only a coordinator can see people's email addresses, or who edits an office.
- Only a coordinator can change the dates of Ramadan or Eid al-Adha, the ministry's closures, the offices or their editors, or invite people.
- Only an office's own editors can change its hours and its own closures. A coordinator has to become its editor first, in a change of its own, though a new office may arrive with hours if whoever adds it is its editor. No change to the ministry's closures alters an office's saved hours.
- Nothing that an editor canceled or discarded is published, unless they type it again.
- Nobody joins by an invitation whose sender has since been disabled or demoted, apart from the older ones that README.md names.

What visitors are told:
- A time is called certain exactly when every chosen office is open then, under every remaining possible date of Ramadan and Eid al-Adha. One that works under only some is shown separately, with the dates that it needs. Confirming a date never takes away a certain time.
- An office is never shown open at any minute of a day that its own closure or the ministry's covers, and adding a closure never adds an open time.
- Nothing is promised for an office that has published no hours or is no longer listed, around a Ramadan or an Eid al-Adha whose possible dates are missing, or of a row that opens on such a day.
- The "open now" line only calls an office open, now or later, at a time that's certain, and closed if it is under every date that remains or could be entered. It goes by Riyadh's clock, and is the same in the directory as on the office's page. With or without a connection, no office is shown as open more than two minutes after its certain time ended.

The dates of Ramadan and of Eid al-Adha:
- Ramadan has 29 or 30 days. At least one pair of dates for it always remains possible, and so does one day for Eid al-Adha. A change to one neither needs nor alters the other.
- One change enters the possible dates, confirms one of them or takes one confirmation back. Each goes in a public history, which says what changed and when, and which nobody can alter.

## Other rules
Dates:
- Dates and times are Riyadh's, wherever the reader is. Every screen says which Eid it means, and a notice about Ramadan's first or last day names Ramadan.
- Each possible first day needs a possible last day that fits it, and the other way round. The form warns if a 29th or a 30th day is left out, or if there's only one first day or one day for Eid al-Adha. That Eid is 10 Dhu al-Hijjah, which is calculated as 98 days after 1 Ramadan.
- The first day is confirmed before the last, and they're taken back in the opposite order. Nothing is confirmed by the clock, even once it has passed.
- An announcement is expected on the 29th evening of Sha'ban, Ramadan or Dhu al-Qa'dah. The page names each evening that this could be, and calls it overdue after the last. The coordinator is reminded from the first, and of missing dates from 90 days before the calculated day.
- While dates are missing, nothing is promised from 3 days before Ramadan's calculated first day to 47 days after, or from 12 days before the calculated Eid al-Adha to 13 after. Nor is anything before 21 November 1979 or after 15 September 2174, which is from the start of 1400 to Eid al-Fitr of 1600. The planner says which of these applies.

Hours:
- An office is open at its opening minute, and closed at its closing minute. Rows that touch or overlap count as one, across midnight too. A row is refused if it runs into another of the same kind, Saturday night into Sunday included, or if its times are equal, except that 00:00 to 00:00 is the whole day.
- All of a night follows the day on which it opens: its weekday, whether it's in Ramadan, and whether it's closed. A closure of the next day removes the part after midnight. Timetables and the form show the row whole, and say that it ends the next day. The planner counts each time on the date where it falls, and its chart's label is that date's.
- An editor's unsaved hours come back after they leave the form or a save fails. Canceling, discarding or a successful save ends all of their unsaved changes to that office. That includes any that couldn't be put back, and a save that's only known to have worked after a reload.

Closures:
- An office's Eid al-Fitr closure ends by 15 Shawwal. An Adha closure runs from a day of Dhu al-Hijjah (1 to 10) through another (10 to 20), and a new office's form starts with 5 through 15. An office with no closure for an Eid isn't said to be open through it, since the ministry may close it.
- Each of the ministry's closures has a reason that shows something, and is dated, yearly or an Adha closure. It closes every office, including later ones, except those that it names as exempt, and an office's page and form show those that apply and haven't ended. An exemption goes when its office is removed. Closures may overlap, and one that has ended counts toward the 100 until it's removed.
- A yearly closure repeats its Gregorian dates from its first year on. It lies within one year, and can't begin or end on 29 February, though it closes one that falls inside it.
- Only a closure that's new or has other dates is refused for having ended or beginning before 2000, so a saved one never blocks a save. A yearly one goes by its first year, and making it yearly or not counts as other dates. The refusal gives the dates, and says that they're Gregorian.

The planner:
- One visit can have up to 30 offices. A 31st is refused, and the visit stays as it was.
- A day that has passed is marked as such, and is worked out from the hours as they are now. When a day has no certain time left, the next one within 60 days is offered, and it's never in the past.
- When a day has no certain time, the answer names each chosen office that a closure shuts or may shut, with the closures that are sure to or else those that may. That includes one of the day before, if it takes a night that was the office's only time. While dates are missing, it goes by any that could be entered. The ministry's Adha closure is given in place of the office's own.

The "open now" line:
- It follows the server's clock and any change within a minute, without a reload, and marks an open office by more than color.
- It says when an open office shuts, unless that's over 24 hours away, and when a closed one opens, unless that's more than 60 days after today. A time on another day has its day, and tonight's midnight is just "midnight". Where an announcement matters, it says "until at least", "or maybe sooner", or which dates being open now needs. It says that we can't say if nothing is promised for that time, or if the office may open within the 60 days but has no certain time in them.
- Once a page has been unable to bring it up to date for two minutes, any line says that the page is out of date, until up to a minute after the connection returns. A page that's in touch never says so, even if the device's clock is wrong. After a hidden tab, sleep or Back, an old line reads "…" for up to 10 seconds while the page asks again.

Names and layout:
- No two offices have the same name, as readers of either language see it. Case, spacing, invisible characters and stretched or shaped letters don't make a name different.
- An office's or a person's name is refused if it shows nothing. An office that was saved with such a name has to be renamed before its location can change.
- From 320 px up, in both languages, the directory's weekdays and times are whole and readable, and each time is beside its days or under them. A long name wraps wherever it's shown, except that a user's own is cut short in the top bar.

People and the sample:
- An invitation belongs to its latest sender. When it's withdrawn because they were removed, that's for good, and the invited person leaves People and their offices.
- The sample only loads into an empty directory, after the page has asked and said that its offices are made up and will be public. The coordinator becomes their editor. Each closes from 5 through 15 Dhu al-Hijjah, and on those of Founding Day and National Day that are left of Riyadh's year.
