// What the scenes in several files share. Sample hours and dates are in share/, with their types.
import calls { Edit, ExportCall, Seen }
import test_tabs { BrowserTab, open_tab }
import time
import server/scenarios {
  Checkpoint, TestClient, anonymous, as_user, becomes_true, checkpoint, last_as_reply, wait,
}
import ../share/adha { may }
import ../share/calendar { Day, on }
import ../share/ministry { Closure }
import ../share/profile { Bilingual, Profile }
import ../share/ramadan { End }
import ../share/schedule { Schedule, closed_for_adha, days_and_nights }
import ../share/spans { written }
import ./account
import ./adha_dates { AdhaYear, AdhaDates }
import ./closures { Listed }
import ./dates { RamadanDates, RamadanYear }
import ./hours
import ./management
import ./offices
import ./people
import ./reset
import ./roles { Role }
import ./sample
import ./visits { Plan }

// ## The clock

// Every time here is Riyadh's, and is written as in "2027-01-10 07:59".
pub fn in_riyadh(when: Str) -> Moment {
  time.parse("{when.replace(" ", "T")}:00+03:00") else panic("not a date and a time")
}

// Jumps forward or back, and runs no timer on the way. To go back, call it before anyone signs in.
pub fn set_clock(when: Str) {
  scenarios.move_clock(in_riyadh(when) - Clock.now())
  wait(1100ms)  // The server shares a followed query's reply for up to a second.
}

// Lets the time pass, so that whatever is due on the way happens.
pub fn wait_until(when: Str) { wait(in_riyadh(when) - Clock.now()) }

// ## People

// The settings in `play` add a coordinator, who is `signed_in("coordinator")`.
pub fn signed_in(name: Str) -> TestClient {
  signing_in = Server.account.sign_in("{name}@example.com", "a-password")
  as_user(name).with_login(anonymous().post_call(signing_in))
}

pub fn sign_in_by_form(tab: BrowserTab, name: Str, password: Str) {
  tab.type("Email", "{name}@example.com")
  tab.type("Password", password)
  tab.click("Sign in")
}

// Returns the code in the newest mail to them, which starts with that or with a link that ends in
// it.
pub fn mailed_code(name: Str, since: Checkpoint) -> Text {
  to_them: Text = "MAIL {name.lower_ascii()}@example.com"
  expect becomes_true(20s, () => not since.outgoing_calls(to_them).is_empty())
  line = copy last_as_reply(since.outgoing_calls(to_them)).body.lines()[0]
  Text(line.cut('#').1 else line)
}

// Returns someone whom the coordinator has invited, and their account's id.
pub fn invited(name: Str, role: Role = :editor) -> (TestClient, Text) {
  (coordinator, since) = (signed_in("coordinator"), checkpoint())
  coordinator.send(Server.people.invite(name, "{name}@example.com", role))
  anonymous().send(Server.reset.set_password(mailed_code(name, since), "a-password"))
  (signed_in(name), id_of(coordinator, name))
}

pub fn id_of(staff: TestClient, name: Str) -> Text {
  everyone = staff.send(Server.people.list())
  copy (everyone.first_where(it => it.email == "{name}@example.com") else panic("not listed")).id
}

// ## Offices and their hours

pub fn named(english: Str, arabic: Str = "") -> Profile {
  Profile { name: Bilingual { english, arabic }, location: Bilingual {} }
}

// Lists an office, and invites its editor. Returns them and the office's id.
pub fn office_with_editor(name: Str, editor_name: Str) -> (TestClient, Text) {
  (coordinator, (editor, editor_id)) = (signed_in("coordinator"), invited(editor_name))
  id = coordinator.send(Server.management.add(named(name)))
  coordinator.send(Server.management.add_editor(id, editor_id))
  (editor, id)
}

pub fn schedule_of(id: Str) -> Schedule? { anonymous().send(Server.offices.one(id)).schedule }

pub fn saving(id: Str, schedule: Schedule) -> ExportCall<Schedule?> {
  Server.hours.save(id, Edit.of(schedule_of(id), some(schedule)))
}

// Lists an office, publishes its hours, and returns its id.
pub fn published(name: Str, schedule: Schedule) -> Text {
  (editor, id) = office_with_editor(name, name.lower_ascii().replace(" ", "-"))
  _ = editor.send(saving(id, schedule))
  id
}

// Returns the ids of Permits and Help Desk, on 9 January.
pub fn permits_and_help_desk() -> (Text, Text) {
  set_clock("2027-01-09 12:00")
  (published("Permits", closed_for_adha()), published("Help Desk", days_and_nights()))
}

// What `times` gives for Help Desk on a day when it's open.
pub const all_its_times = "00:00-01:00 08:00-14:00 21:00-24:00"

// Returns the coordinator, who has loaded the sample and entered Ramadan's possible dates. It's
// noon on Sunday 10 January.
pub fn with_sample() -> TestClient {
  set_clock("2027-01-10 12:00")
  coordinator = with_ramadan()
  coordinator.send(Server.sample.load())
  coordinator
}

pub fn office_named(name: Str) -> Text {
  listings = anonymous().send(Server.offices.list())
  copy (listings.first_where(it => it.profile.name.english == name) else panic("not listed")).id
}

// ## Ramadan

// Each pair is an earliest and a latest date, in 2027.
pub fn possible(first: (Str, Str), last: (Str, Str)) -> RamadanDates {
  RamadanDates {
    earliest_first: calendar.date_of(on("2027-{first.0}")),
    latest_first: calendar.date_of(on("2027-{first.1}")),
    earliest_last: calendar.date_of(on("2027-{last.0}")),
    latest_last: calendar.date_of(on("2027-{last.1}")),
  }
}

fn usual_dates() -> RamadanDates { possible(("02-08", "02-09"), ("03-08", "03-10")) }

pub fn this_ramadan() -> RamadanYear { anonymous().send(Server.dates.of_year(none)) }

pub fn entering_ramadan(dates: RamadanDates = usual_dates()) -> ExportCall<RamadanDates?> {
  Server.dates.enter(1448, Edit.of(this_ramadan().possible, some(dates)))
}

pub fn confirming_ramadan(end: End, date: Str) -> ExportCall<()> {
  Server.dates.confirm(Seen.of(this_ramadan().revision), end, on(date))
}

pub fn taking_ramadan_back() -> ExportCall<()> {
  Server.dates.take_back(Seen.of(this_ramadan().revision))
}

// Returns the coordinator, who has entered the dates that `unconfirmed` has.
pub fn with_ramadan() -> TestClient {
  coordinator = signed_in("coordinator")
  _ = coordinator.send(entering_ramadan())
  coordinator
}

// ## Eid al-Adha

pub fn this_adha() -> AdhaYear { anonymous().send(Server.adha_dates.of_year(1448)) }

// Each day here is one of May 2027.
pub fn entering_adha(earliest: Int, latest: Int) -> ExportCall<AdhaDates?> {
  days = AdhaDates {
    earliest: calendar.date_of(may(earliest)),
    latest: calendar.date_of(may(latest)),
  }

  Server.adha_dates.enter(1448, Edit.of(this_adha().possible, some(days)))
}

pub fn confirming_adha(day: Int) -> ExportCall<()> {
  Server.adha_dates.confirm(Seen.of(this_adha().revision), may(day))
}

pub fn taking_adha_back() -> ExportCall<()> {
  Server.adha_dates.take_back(Seen.of(this_adha().revision))
}

// Returns the coordinator, who has entered 16 or 17 May.
pub fn with_adha() -> TestClient {
  coordinator = signed_in("coordinator")
  _ = coordinator.send(entering_adha(16, 17))
  coordinator
}

// ## Closures

pub fn listed() -> List<Listed> { anonymous().send(Server.closures.list()) }

pub fn saved_as(id: Str) -> Listed {
  copy (listed().first_where(it => it.id == id) else panic("not listed"))
}

pub fn changing(id: Str, closure: Closure) -> ExportCall<Closure> {
  Server.closures.update(id, Edit.of(saved_as(id).closure, closure))
}

pub fn removing(id: Str) -> ExportCall<()> { Server.closures.remove(Seen.of(saved_as(id))) }

pub fn too_early(from: Str, through: Str) -> Text {
  "The closure from {from} to {through} begins before the year 2000. Dates are Gregorian, not Hijri, so check the year."
}

// ## Plans

pub fn plan_for(date: Str, ids: List<Text>) -> Plan {
  anonymous().send(Server.visits.plan(calendar.date_of(on(date)), ids))
}

// Returns the certain times, and then the rest.
pub fn times(date: Str, ids: List<Text>) -> (Text, Text) {
  together = plan_for(date, ids).together
  (written(together.certain), written(together.uncertain))
}

pub fn planner(date: Str, ids: [Text]) -> BrowserTab {
  open_tab("/?date={date}&offices={ids.join(",")}")
}

// Each set of dependent times, with the days of Eid al-Adha that allow it.
pub fn adha_branches(date: Str, id: Text) -> List<(Text, List<Day>)> {
  plan_for(date, [id]).together.branches
    .map(it => (written(it.spans), it.outcomes.map(year => year.adha)))
}
