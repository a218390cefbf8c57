# Reviews

## 9 January 2027, at 4a7f724
Two bugs, both small. I found no lost data, no panic, no way to change what isn't one's own, and no time wrongly called certain for the hours that were saved. Times below are Riyadh's, in 2027.

### What I tried
- The "open now" line: unconfirmed and missing dates, a hidden tab, five tabs, Back, no network, a restart, and the directory's second page.
- Editing: two editors on one row, two coordinators on one closure, a removal from a stale dialog, a lost or repeated request, Arabic digits, look-alike names, and drafts across offices, languages and eight days.
- The built server: a stranger's calls, dates from year 0 to 9999, odd ids, and a restart. With 200 offices, nearly all of the fullest kind, 100 closures and 14 ways for Ramadan to turn out, no query took over 0.3 s.
- Chromium, in five locales and time zones, and at widths from 320 to 1,200 px.

### Bugs
**1. On a narrow phone, the Arabic directory prints weekdays on top of opening times.**
- Input: load the sample ministry, and open /offices?lang=ar at 360 px wide.
- Right answer: each office's days and hours can be read. Showing them is the directory's job, and it's meant for both languages and for phones.
- What it did: in the Ramadan hours of Beneficiary Services (Sun – Thu) and of Cashier (Wed – Thu), the last weekday and the "10:00" are drawn over each other, by 8 to 16 px. The same happens to an office that's open every day from 21:00 to 01:00. At 320 px it happens to all six of the sample's offices, by up to 31 px. English is fine, and so is Arabic from 375 px.

**2. A sample that's loaded in the first three hours of a year has no national holidays.**
- Input: load the sample ministry on 1 January at 01:00. Then plan a visit to Licensing on 23 September.
- Right answer: it's closed for National Day. NOTES.md says that dates are Riyadh's, and that each of the sample's offices has "this year's Founding Day and National Day, unless they've passed".
- What it did: no office got either holiday, and the plan said "Certainly open 7:30 AM – 2:30 PM". Loaded at 03:00, each office gets both.

### For the owner to decide
README.md or NOTES.md names or allows each of these, but each could mislead a visitor.
1. **With no network, the line goes on saying "Open now".** Open the directory on 10 January at 13:59, with Permits open until 14:00, and lose the connection. Two hours later it still reads "Open now, until 2:00 PM", marked as open. A general notice says that the page couldn't be brought up to date, but once that's dismissed, nothing does. Should a line that old be hidden?
2. **The planner says "closed" where the line says that it can't tell.** An office opens only on Saturdays, from 21:00 to 01:00, and Ramadan's dates haven't been entered. On Sunday 28 March at 00:30, its line reads "We can't say if it's open now". The plan for that day says "The office is closed on this day", though by its hours it's open until 01:00.
3. **An office with no Adha closure is "Certainly open" on Eid al-Adha.** That's so once the possible days are entered, until the ministry has an Adha closure. Every office that was saved before that release starts this way. README.md warns of it, but no screen does.
4. **One possible first day is treated as if it were confirmed.** With only 8 February entered, that day's Ramadan hours are called certain "whatever is announced". The coordinator is warned, and the visitor isn't.
5. **A night that's saved as two rows can be promised after an evening when the office was shut.** With Ramadan rows of 21:00 to 00:00 and 00:00 to 01:00, and 8 February confirmed, the line reads "Open now, until 1:00 AM" on 8 February at 00:30. README.md says to enter it again as one row, but the two rows can still be saved.
6. **A closure whose first date alone is typed in Hijri is accepted.** A closure of the ministry from 1448-09-23 through 2027-09-23 makes every office read "Closed now" from today. Only the last date is checked.

## 9 January 2027, second review, at fa2448a
Two more bugs: a canceled edit that comes back, and one of layout. I found no panic, no way to change what isn't one's own, and no time wrongly called certain for the hours that were saved. The code hasn't changed since the review above, and I didn't try its findings again.

### What I tried
- Upgrades from d68337d and b2bda1a, with a page and a draft left open, and going back. A data file cut short, emptied or removed, and two servers on one folder.
- Accounts: repeated invitations, odd addresses, a mail relay that's down, ADMIN_EMAIL set to an editor, an invitee or a disabled coordinator, two editors on one computer, and a session that ends in the middle of a form.
- Forms in Chromium: half-typed dates and times, a draft whose office someone else changes in eight ways, two people making the first save of hours or dates, and dialogs left open over another's change or Back.
- The planner: typing a date on a slow connection, no network, odd addresses, its wording on 11 days around both ends of Ramadan, Arabic search, print styles and dark mode. Seven screens in both languages, at 12 widths, for broken words and overflow.
- A crowd: with 200 ordinary offices, a confirmation reached 1,000 simulated planners in 1.2 s, and 2,000 in 5.2 s.
- The dates that the forms suggest include the Umm al-Qura calendar's, in every year from 1440 to 1600.

### Bugs
**1. An edit that was canceled comes back in the hours form, and the next save publishes it.**
- Input: load the sample ministry, and make Ann a second editor of Licensing, which closes through 5 Shawwal.
  1. Ann changes "Through this day of Shawwal" to 1, and leaves the form without saving.
  2. The coordinator turns off "The office closes for Eid al-Fitr", and saves.
  3. Ann opens the form, which lists her 1 under "These couldn't be put back". She presses Cancel.
  4. The coordinator turns the closure on again, from 25 Ramadan through 5 Shawwal, and saves.
  5. Ann opens the form, changes the ordinary opening time to 08:00, and saves.
- Right answer: her 1 is gone after step 3, and Licensing stays closed through 5 Shawwal. NOTES.md says that unsaved hours come back "until they're saved, discarded or canceled".
- What it did: after Cancel, the form still listed the 1. At step 5 the 1 was back in its field, with only the usual "You typed this earlier" at the top, and it was saved with no conflict shown. With Ramadan confirmed as 8 February to 8 March, the plan for 10 March, which is 2 Shawwal, then said "Certainly open 8:00 AM – 2:30 PM".
- It's the same if she presses "Save the hours" at step 3. "Discard" does remove it, and so does Cancel when nobody else has changed the office.

**2. On the narrowest phones, the Arabic hours form breaks each weekday's name in two.** This is only cosmetic.
- Input: as an editor, open an office's hours form in Arabic at 320 px wide.
- Right answer: each weekday is one whole word, as it is in English, and in Arabic from 340 px.
- What it did: all seven buttons put their last letter on a line of its own, so that الأحد is الأح above د. The planner's calendar also breaks الخميس at that width.

### For the owner to decide
1. **The planner goes by the visitor's own clock for what has passed.** On a device that's a day fast, today's plan says "This day has passed" and offers tomorrow, though the office has yet to open today. The "open now" line goes by the server's clock. Should the planner too?
2. **With one possible first day, an announcement can come on an evening that isn't named.** README.md names this gap. Enter only 8 February, whose 29 Sha'ban is 6 or 7 February. On the evening of the 6th the coordinator gets no reminder, and confirming warns "no announcement is expected before the evening of Sun Feb 7". NOTES.md says that the page names each evening that it could be.
3. **Search misses two common Arabic spellings.** In the directory and the planner, خدمه doesn't find خدمة المستفيدين, and الشئون doesn't find الشؤون القانونية. A hamza that's left out, or a stretched letter, is allowed for. No page says which spellings should match.
