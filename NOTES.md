# Notes

## Open questions
- **Should canceling, discarding or saving also end an editor's unsaved changes on their other devices?** Those are kept in each browser, so today it only reaches that browser's tabs. Reaching further would take a record on the server.

## Rules that always hold
Who may do what:
- Anyone can read the directory, see the dates of Ramadan and Eid al-Adha, read the ministry's closures and plan a visit, with no account.
- Only a coordinator can enter the possible dates of Ramadan or Eid al-Adha, confirm one, or take a confirmation back.
- Only a coordinator can add, change or remove a closure of the ministry, and none of that alters an office's saved hours.
- Only an office's own editors can change its hours, which include its own Adha closure. That goes for a coordinator too. Becoming an existing office's editor is a change of its own, which has to come first. A new office may arrive with hours if whoever adds it is its editor.
- Nothing that an editor canceled or discarded is published, unless they type it again.
- Only a coordinator can add, rename or remove an office, choose its editors, or invite people.
- Only a coordinator can see people's email addresses, or who edits an office.
- Nobody joins by an invitation whose sender has since been disabled or demoted, apart from the older ones that README.md names.

What visitors are told:
- A time is called certain only if every chosen office is open then, under every remaining possible date, Eid al-Adha's included. Every such time is called certain, after midnight too.
- An office is never shown open at any minute of a day on which it's closed, by its own closure or by the ministry's.
- Adding a closure never adds a time when an office is open.
- A time that works under some of the remaining dates, and not all, is shown separately, with the dates that it needs.
- Confirming a date never takes away a time that was certain.
- The "open now" line only calls an office open, now or later, at a time that's certain. It only calls it closed if it is under every date that remains or could be entered.
- No office is still shown as open now more than two minutes after its certain time ended, with or without a connection.
- That line goes by Riyadh's clock, wherever the reader is, and says the same in the directory as on the office's page.
- Nothing is promised for an office that has published no hours or is no longer listed, or around a Ramadan or an Eid al-Adha whose possible dates haven't been entered. Nor is anything promised of a row that opens on a day for which nothing is.

The dates of Ramadan and of Eid al-Adha:
- Ramadan has 29 or 30 days, and at least one pair of dates always remains possible. So does one day for Eid al-Adha.
- The two are independent: a change to one neither needs nor alters the other.
- A confirmed date is one of the possible ones, and stays until it's taken back.
- One change enters the possible dates, confirms one day or takes one back, and never does two of those.
- Every change to the dates goes in a public history, which says what changed and when, and which nobody can alter.

## Other rules
- Dates and times are Riyadh's, wherever the reader is.
- Nothing is confirmed by the clock. A date stays uncertain until the coordinator confirms it, even once it has passed.
- The first day is confirmed before the last, and confirmations are taken back in the opposite order.
- A possible first day is within 3 days of the calculated Islamic calendar's, which catches a mistyped month or year.
- Eid al-Adha is 10 Dhu al-Hijjah. Each possible day is within 3 days of the calculated one, which is 98 days after the calculated 1 Ramadan. The form warns if there's only one, but allows it.
- Each possible first day needs a possible last day that fits it, and the other way round. Beyond that they're the coordinator's judgment. The form warns if there's only one first day, or if a 29th or a 30th day is left out, but allows it.
- Until a year's dates are entered, nothing is promised from 3 days before its calculated first day to 47 days after. For Eid al-Adha, that's from 12 days before its calculated day to 13 after. The planner says which dates are missing. Eid al-Adha of 1600 is after the last day covered.
- Nothing is promised before the Hijri year 1400 (21 November 1979), or after Eid al-Fitr of 1600 (15 September 2174), where the planner says so and gives those years.
- On the day after one for which nothing is promised, an office's own rows are promised as usual. If it has only the night before's hours then, the planner shows it as closed.
- A day that has passed is marked as such, and is worked out from the hours as they are now.
- When a day has no certain time left, the next day that has one is offered, if it's within 60 days. It's never in the past.
- When a day has no certain time, the answer names each chosen office that a closure shuts or may shut. It gives the closures that are sure to or, if there are none, those that may. That includes a closure of the day before, if it takes a night that was the office's only time. While dates are missing, it goes by any that could be entered. Where it would give both an office's own Adha closure and the ministry's, it gives the ministry's alone.
- Each office with published hours has a line under its name, in the directory and on its page, that says whether it's open now. It follows the server's clock and any change within a minute, without a reload. An open office is marked by more than color.
- By the time a page has been unable to bring a line up to date for two minutes, whatever the cause, it reads "We can't say if it's open now, since this page is out of date", and isn't marked as open. That goes for a closed office too. The real line returns within a minute of the connection, without a reload.
- A page that's in touch with the server never says that, even if the device's clock is wrong. If a line is that old because its tab was hidden, the device slept or the reader went Back, it reads "…" for up to 10 seconds while the page asks again.
- An office is open at its opening minute, and closed at its closing minute. Rows that touch or overlap count as one, across midnight too.
- The line gives the time when an open office next shuts, unless that's over 24 hours away, and when a closed one next opens, unless that's more than 60 days after today. A time on another day has its day, and tonight's midnight is just "midnight".
- If when it shuts isn't certain, the line gives the end of its certain time, as "until at least 2:00 PM". If when it opens depends on an announcement, the line gives its next certain time, "or maybe sooner". If being open now does, the line says so, with the dates that it needs.
- The line says that we can't say whether an office is open, or when it opens, if that's at a time for which nothing is promised. So it does if the office may open within the 60 days, but has no certain time in them.
- An announcement is expected on the 29th evening of Sha'ban, Ramadan or Dhu al-Qa'dah. The page names each evening that this could be, and calls it overdue after the last. The coordinator is reminded from the first, and of missing dates from 90 days before the calculated day.
- One visit can have up to 30 offices. A 31st is refused, and the visit stays as it was.
- No two offices have the same name, as readers of either language see it. Case, spacing, invisible characters and stretched or shaped letters don't make a name different.
- An office's name is refused if it shows nothing in either language, as when it's only direction marks, and so is a person's. One that was saved earlier stays, but that office has to be renamed before its location can change.
- From 320 px up, in both languages, every weekday and time in the directory is whole and readable, and each time is beside its days or under them.
- A long name wraps wherever it's shown, except that a user's own is cut short in the top bar.
- An editor's unsaved hours stay in their browser, and come back in the form. Leaving the form keeps them, and so does a save that fails.
- Canceling, discarding or a successful save ends all of that editor's unsaved changes to that office, in every tab of that browser. That includes any that couldn't be put back, and a save that's only known to have worked after a reload.
- A row of hours that closes earlier than it opens runs past midnight. All of it follows the day on which it opens: that day's weekday, and whether it's in Ramadan, under each possible date.
- A closure of that day removes the whole row, and one of the next day removes the part after midnight.
- The planner, its chart, the calendar and the next certain day count each time on the date where it falls. The chart's label, such as "Ramadan hours", is that date's.
- The form, the directory and an office's page show such a row whole, under the day on which it opens, and say that it ends the next day.
- A row is refused if it runs into another of the same kind, Saturday night into Sunday included. A night may overlap a row of the other kind, and the office is then open for both. Equal times are refused, except 00:00 to 00:00, which is the whole day.
- A closure of an office or the ministry that's new, or whose dates have changed, is refused if its last day is before today, or its first is before the year 2000. The refusal gives its dates, and says that dates are Gregorian. One that's already saved with such dates stays, never blocks a save, and can be corrected or removed.
- An office's Eid al-Fitr closure moves with the announcements, and ends by 15 Shawwal. Ordinary hours apply after it, and through that Eid for an office that has none.
- An Adha closure runs from a day of Dhu al-Hijjah (1 to 10) through another (10 to 20), every year, and moves with the announcement. An office may have one. A new office's form starts with 5 through 15.
- The ministry has up to 100 closures, counting those that have ended until they're removed. Each has a reason that shows something, and is dated, yearly or an Adha closure.
- A yearly closure repeats its Gregorian dates from its first year on. It lies within one year, and can't begin or end on 29 February, though it closes one that falls inside it.
- Whether a yearly closure's new dates have ended goes by its first year. Making a closure yearly, or no longer yearly, counts as changing its dates.
- A closure of the ministry closes every office, including those added later, except any that it names as exempt. An exemption lifts that closure alone, and goes when its office is removed. Closures may overlap.
- An office's page and its editor's form show the ministry's closures that apply to it and haven't ended, marked as the ministry's.
- An office with no closure of its own for an Eid isn't said to be open through it, since the ministry may close it.
- Every screen says which Eid it means, and a notice about announcing Ramadan's first or last day names Ramadan.
- Nobody can join by themselves. A coordinator invites each editor.
- Disabling or demoting a coordinator withdraws each invitation of theirs that hasn't been accepted, for good, and takes that person off People and their offices. An invitation that's sent again belongs to its latest sender.
- A removed coordinator's other acts stay, such as a role that they gave to someone else's invitee.
- Before the sample ministry is loaded, the page asks, and says that its offices are made up and that the public will see them. Canceling changes nothing.
- The sample ministry only loads into an empty directory, and makes the coordinator its offices' editor. Each office has an Adha closure of 5 through 15, and the Founding Day and National Day of Riyadh's current year, unless they've passed. It adds no closures of the ministry.
