# Notes

## Open questions
- **Should a removed coordinator's other acts be undone?** They aren't. If they made someone else's invitee a coordinator, that invitation still belongs to its sender, and keeps that role. An address of their own that has already accepted keeps its account too. Both show under People.

## Rules that always hold
Who may do what:
- Anyone can read the directory, see Ramadan's dates and plan a visit, with no account.
- Only a coordinator can enter Ramadan's possible dates, confirm one, or take a confirmation back.
- Only an office's own editors can change its hours. That goes for a coordinator too. Becoming an existing office's editor is a change of its own, which has to come first. A new office may arrive with hours if whoever adds it is its editor.
- Only a coordinator can add, rename or remove an office, choose its editors, or invite people.
- Only a coordinator can see people's email addresses, or who edits an office.
- Nobody joins by an invitation whose sender has since been disabled or demoted, apart from the older ones that README.md names.

What visitors are told:
- A time is called certain only if every chosen office is open then, under every remaining possible date. Every such time is called certain, after midnight too.
- An office is never shown open at any minute of a day on which it's closed.
- A time that works under some of the remaining dates, and not all, is shown separately, with the dates that it needs.
- Confirming a date never takes away a time that was certain.
- Nothing is promised for an office that has published no hours or is no longer listed, or around a Ramadan whose possible dates haven't been entered. Nor is anything promised of a row that opens on a day for which nothing is.

Ramadan's dates:
- Ramadan has 29 or 30 days, and at least one pair of dates always remains possible.
- A confirmed date is one of the possible ones, and stays until it's taken back.
- One change enters the possible dates, confirms one day or takes one back, and never does two of those.
- Every change to the dates goes in a public history, which says what changed and when, and which nobody can alter.

## Other rules
- Dates and times are Riyadh's, wherever the reader is.
- Nothing is confirmed by the clock. A date stays uncertain until the coordinator confirms it, even once it has passed.
- The first day is confirmed before the last, and confirmations are taken back in the opposite order.
- A possible first day is within 3 days of the calculated Islamic calendar's, which catches a mistyped month or year.
- Each possible first day needs a possible last day that fits it, and the other way round. Beyond that they're the coordinator's judgment. The form warns if there's only one first day, or if a 29th or a 30th day is left out, but allows it.
- Until a year's dates are entered, nothing is promised from 3 days before its calculated first day to 47 days after. Nor is anything promised before the Hijri year 1400 (21 November 1979), or after the Eid of 1600 (15 September 2174), where the planner says so and gives those years.
- On the day after one for which nothing is promised, an office's own rows are promised as usual. If it has only the night before's hours then, it's shown as closed.
- A day that has passed is marked as such, and is worked out from the hours as they are now.
- When a day has no certain time left, the next day that has one is offered, if it's within 60 days. It's never in the past.
- An announcement is expected on the 29th evening of Sha'ban or Ramadan. The page names each evening that this could be, and calls it overdue after the last. The coordinator is reminded from the first.
- One visit can have up to 30 offices. A 31st is refused, and the visit stays as it was.
- No two offices have the same name, as readers of either language see it. Case, spacing, invisible characters and stretched or shaped letters don't make a name different.
- An office's name is refused if it shows nothing in either language, as when it's only direction marks, and so is a person's. One that was saved earlier stays, but that office has to be renamed before its location can change.
- A long name wraps wherever it's shown, except that a user's own is cut short in the top bar.
- An editor's unsaved hours stay on their device, and come back in the form until they're saved, discarded or canceled.
- A row of hours that closes earlier than it opens runs past midnight. All of it follows the day on which it opens: that day's weekday, and whether it's in Ramadan, under each possible date.
- A closure of that day removes the whole row, and one of the next day removes the part after midnight.
- The planner, its chart, the calendar and the next certain day count each time on the date where it falls. The chart's label, such as "Ramadan hours", is that date's.
- The form, the directory and an office's page show such a row whole, under the day on which it opens, and say that it ends the next day.
- A row is refused if it runs into another of the same kind, Saturday night into Sunday included. A night may overlap a row of the other kind, and the office is then open for both. Equal times are refused, except 00:00 to 00:00, which is the whole day.
- A closure that's new, or whose dates have changed, is refused if its last day is before today. The refusal gives its dates, and says that dates are Gregorian. A saved closure that has since ended never blocks a save.
- The holiday closure is Eid al-Fitr's, and moves with the announcements. It ends by 15 Shawwal. Ordinary hours apply after it, and through Eid for an office that has none.
- Nobody can join by themselves. A coordinator invites each editor.
- Disabling or demoting a coordinator withdraws each invitation of theirs that hasn't been accepted, for good, and takes that person off People and their offices. An invitation that's sent again belongs to its latest sender.
- Before the sample ministry is loaded, the page asks, and says that its offices are made up and that the public will see them. Canceling changes nothing.
- The sample ministry only loads into an empty directory, and makes the coordinator its offices' editor. Its closures are this year's Founding Day and National Day, unless they've passed.
