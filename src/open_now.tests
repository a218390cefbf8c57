// Every time here is Riyadh's. One that's written as in "01-10 07:59" is in 2027.
import test_tabs { BrowserTab, css, open_blank_tab, open_tab }
import server/scenarios { TestClient, kill, start, wait }
import ../share/adha { in_may }
import ../share/calendar { Weekday, on }
import ../share/ministry { Closure, adha_holiday, dated }
import ../share/ramadan { Ramadan, begun, outcome, unconfirmed }
import ../share/schedule { Schedule, all_year, holiday, nights_only, shift, split_at_noon }
import ../share/spans { clock }
import ./closures
import ./helpers {
  changing, confirming_ramadan, named, office_named, office_with_editor, published, saving,
  set_clock, signed_in, with_ramadan, with_sample,
}
import ./main { play }
import ./management
import ./state { Hours }

fn whole_days(days: List<Weekday>) -> Schedule {
  all_year([shift(1, "00:00", "00:00", days: days)])
}

fn confirmed() -> Ramadan {
  Ramadan { ..unconfirmed(), confirmed: :both(outcome("2027-02-08", "2027-03-08")) }
}

// A ministry with one office, whose id is "office".
fn with_office(schedule: Schedule, dates: Ramadan? = confirmed()) -> State {
  var db = State {}
  db.hours.put("office", Hours { schedule, saved_at: Moment.epoch() })
  if dates is some(entered) { db.ramadans.put(1448, entered) }
  db
}

fn closing(date: Str, exempt_ids: List<Text> = []) -> Closure {
  Closure { reason: "Storm", period: dated("2027-{date}", "2027-{date}"), exempt_ids }
}

fn at(time: Str) -> When {
  (date, some(rest)) = time.cut(' ') else panic("not a date and a time")
  When { day: on("2027-{date}"), minute: clock(rest).ms_since_midnight() / 60_000 }
}

fn moment_of(when: When) -> Moment {
  calendar.date_of(when.day).start_of_day() + 1m * when.minute - 3h
}

fn status_at(db: State, time: Str) -> Status {
  (one(db, moment_of(at(time)), "office") else panic("no line")).status
}

test "an office is open at its opening minute, through rows that touch, and not at its closing one" {
  db = with_office(split_at_noon())
  expect status_at(db, "01-10 07:59") == :opens(at("01-10 08:00"))
  expect status_at(db, each("01-10 08:00", "01-10 13:59")) == :open_until(at("01-10 14:00"))
  expect status_at(db, "01-10 14:00") == :opens(at("01-11 08:00"))
}

test "a closure of the ministry puts the opening off, unless the office is exempt" {
  var db = with_office(split_at_noon())
  expect status_at(db, "01-14 14:00") == :opens(at("01-17 08:00"))
  db.closures.put("storm", closing("01-17"))
  expect status_at(db, "01-14 14:00") == :opens(at("01-18 08:00"))
  db.closures.put("storm", closing("01-17", exempt_ids: ["office"]))
  expect status_at(db, "01-14 14:00") == :opens(at("01-17 08:00"))
}

test "a night runs past midnight, unless the next day is closed" {
  var db = with_office(nights_only())
  for time in ["01-10 22:00", "01-11 00:30"] {
    expect status_at(db, time) == :open_until(at("01-11 01:00"))
  }

  db.closures.put("storm", closing("01-11"))
  expect status_at(db, "01-10 22:00") == :open_until(at("01-11 00:00"))
  expect status_at(db, "01-11 00:30") == :opens(at("01-12 21:00"))
}

test "Ramadan's hours count, and so does the closure for Eid al-Fitr" {
  db = with_office(split_at_noon())
  expect status_at(db, "02-10 09:00") == :opens(at("02-10 10:00"))
  expect status_at(db, "02-10 14:30") == :open_until(at("02-10 15:00"))
  expect status_at(db, "03-03 15:00") == :opens(at("03-14 08:00"))
}

test "a night that overlaps a row of the other kind counts as one with it" {
  db = with_office(Schedule { ..nights_only(), ramadan: [shift(2, "00:30", "03:00")] })
  expect status_at(db, "02-07 22:00") == :open_until(at("02-08 03:00"))
}

test "an opening is given up to 60 days after today, even across dates that are missing" {
  holidays = [holiday(1, "Moving", "2027-01-10", "2027-03-31")]
  db = with_office(Schedule { ..split_at_noon(), holidays }, dates: each(some(confirmed()), none))
  expect status_at(db, "01-30 23:59") == :closed
  expect status_at(db, "01-31 00:00") == :opens(at("04-01 08:00"))
}

test "a closing is given up to 24 hours ahead" {
  expect status_at(with_office(whole_days(Weekday.all)), "01-10 12:00") == :open
  db = with_office(whole_days([:sunday, :monday]))
  expect status_at(db, each("01-10 12:00", "01-10 23:59")) == :open
  expect status_at(db, each("01-11 00:00", "01-11 12:00")) == :open_until(at("01-12 00:00"))

  ordinary = [
    shift(1, "00:00", "00:00", days: [:sunday]),
    shift(2, "00:00", "12:00", days: [:monday]),
  ]
  until_noon = with_office(Schedule { ordinary, ramadan: [], eid: none })
  expect status_at(until_noon, "01-10 11:59") == :open
  expect status_at(until_noon, "01-10 12:00") == :open_until(at("01-11 12:00"))
}

test "an office with no published hours has no line, and one with no rows is closed" {
  db = with_office(Schedule { ordinary: [], ramadan: [], eid: none })
  now = moment_of(at("01-10 12:00"))
  expect one(db, now, "other") is none
  expect list(db, now) == [Line { id: "office", today: on("2027-01-10"), status: :closed }]
}

// ## While dates are unconfirmed or missing

test "until Ramadan's first day is confirmed, only what holds either way is said outright" {
  db = with_office(split_at_noon(), dates: unconfirmed())
  for time in ["02-07 14:00", "02-08 07:59"] {
    expect status_at(db, time) == :opens_by(at("02-08 10:00"))
  }

  expect status_at(db, "02-08 08:00") == :open_if(:falls_on(:first, [on("2027-02-09")]))
  expect status_at(db, "02-08 10:00") == :open_until_at_least(at("02-08 14:00"))
  expect status_at(db, "02-08 14:00") == :open_if(:falls_on(:first, [on("2027-02-08")]))
  expect status_at(db, "02-08 15:00") == :opens(at("02-09 10:00"))
}

test "the opening after either Eid waits on its announcement" {
  var db = with_office(split_at_noon(), dates: begun("2027-02-08"))
  expect status_at(db, "03-03 15:00") == :opens_by(at("03-15 08:00"))

  db.adhas.put(1448, in_may())
  db.closures.put("hajj", adha_holiday())
  expect status_at(db, "05-11 09:00") == :open_if(:adha_on([on("2027-05-17")]))
  expect status_at(db, "05-11 14:00") == :opens(at("05-23 08:00"))
}

test "no opening is given for an office whose only times depend on the announcement" {
  only_mondays = Schedule {
    ordinary: [],
    ramadan: [shift(1, "10:00", "15:00", days: [:monday])],
    eid: none,
  }

  holidays = [holiday(1, "Moving", "2027-02-09", "2027-03-31")]
  db = with_office(Schedule { ..only_mondays, holidays }, dates: unconfirmed())
  expect status_at(db, "02-01 12:00") == :opening_unknown
}

// With no dates, nothing is promised from 5 February to 27 March, or from 5 to 30 May.
test "while dates are missing, an office is never open, and is closed only if it would be anyway" {
  db = with_office(split_at_noon(), dates: none)
  expect status_at(db, "02-04 13:00") == :open_until(at("02-04 14:00"))
  expect status_at(db, each("02-04 14:00", "02-15 03:00", "05-04 14:00")) == :opening_unknown
  expect status_at(db, each("02-15 11:00", "05-17 11:00")) == :unknown
  expect status_at(db, "03-26 11:00") == :opens(at("03-28 08:00"))
}

test "a night that runs into or out of the days with missing dates isn't cut short or promised" {
  db = with_office(nights_only(), dates: none)
  expect status_at(db, "02-04 22:00") == :open_until_at_least(at("02-05 00:00"))
  expect status_at(db, each("03-28 00:30", "05-31 00:30")) == :unknown
  expect status_at(db, "03-28 01:00") == :opens(at("03-28 21:00"))
}

test "nothing is said after the years that are covered" {
  last = When { day: calendar.latest_day + 1, minute: 0 }
  expect one(with_office(split_at_noon()), moment_of(last), "office")?.status == :unknown
}

// ## On the screen

fn confirm_ramadan() -> TestClient {
  coordinator = with_ramadan()
  coordinator.send(confirming_ramadan(:first, "2027-02-08"))
  coordinator.send(confirming_ramadan(:last, "2027-03-08"))
  coordinator
}

fn lines_in(tab: BrowserTab) -> List<Text> { tab.texts(css(".open-line")) }

// The line of the only office that has hours, which has to be the same on both screens.
fn read_line(id: Str, language: Str = "en") -> Text {
  tab = open_tab("/offices?lang={language}")
  in_directory = lines_in(tab)
  tab.visit("/offices/{id}?lang={language}")
  expect in_directory.size == 1 and lines_in(tab) == in_directory
  tab.close()
  in_directory[0]
}

// Each row has a time, and what the line reads then.
fn expect_lines(schedule: Schedule, rows: [(Str, Str)], language: Str = "en") {
  set_clock("2027-01-09 12:00")
  id = published("Office", schedule)
  for (time, text) in rows {
    set_clock("2027-{time}")
    expect (time, read_line(id, language: language)) == (time, text)
  }
}

test "a page that's left open follows Riyadh's clock, wherever the reader is"
    with scenarios, test_tabs {
  play(() => {
    set_clock("2027-01-09 12:00")
    id = published("Permits", split_at_noon())
    set_clock("2027-01-10 07:59")
    tab = open_blank_tab()
    tab.set_time_zone(each("Asia/Riyadh", "America/New_York"))
    tab.visit(if each(true, false) { "/offices" } else { "/offices/{id}" })
    expect lines_in(tab) == ["Closed now. Opens at 8:00 AM"]
      and tab.count(css(".open-line svg")) == 0
    wait(65s)
    expect lines_in(tab) == ["Open now, until 2:00 PM"] and tab.count(css(".is-open svg")) == 1

    set_clock("2027-01-10 13:59")
    wait(55s)
    expect lines_in(tab) == ["Open now, until 2:00 PM"]
    wait(10s)
    expect lines_in(tab) == ["Closed now. Opens Mon Jan 11 at 8:00 AM"]

    set_clock("2027-01-10 23:59")
    wait(65s)
    expect lines_in(tab) == ["Closed now. Opens at 8:00 AM"]
  })
}

test "pages that are left open follow new hours, a closure and an exemption"
    with scenarios, test_tabs {
  play(() => {
    set_clock("2027-01-14 14:00")
    ((editor, id), coordinator) = (office_with_editor("Permits", "ann"), signed_in("coordinator"))
    tabs = [open_tab("/offices"), open_tab("/offices/{id}")]
    expect tabs.all(tab => tab.is_visible("Permits") and lines_in(tab).is_empty())

    _ = editor.send(saving(id, split_at_noon()))
    wait(5s)
    expect tabs.all(tab => lines_in(tab) == ["Closed now. Opens Sun Jan 17 at 8:00 AM"])
    storm = coordinator.send(Server.closures.add(closing("01-17")))
    wait(5s)
    expect tabs.all(tab => lines_in(tab) == ["Closed now. Opens Mon Jan 18 at 8:00 AM"])
    _ = coordinator.send(changing(storm, closing("01-17", exempt_ids: [id])))
    wait(5s)
    expect tabs.all(tab => lines_in(tab) == ["Closed now. Opens Sun Jan 17 at 8:00 AM"])
  })
}

test "each office in the directory has its own line, under its name" with scenarios, test_tabs {
  play(() => {
    set_clock("2027-01-10 12:00")
    _ = (published("Permits", split_at_noon()), published("Help Desk", nights_only()))
    _ = signed_in("coordinator").send(Server.management.add(named("Archive")))
    expect open_tab("/offices").texts(css(".row-link, .row-link + .open-line")) == [
      "Archive",
      "Help Desk",
      "Closed now. Opens at 9:00 PM",
      "Permits",
      "Open now, until 2:00 PM",
    ]
  })
}

test "a time on another day has its day, apart from tonight's midnight" with scenarios, test_tabs {
  play(() => {
    set_clock("2027-01-10 22:00")
    id = published("Help Desk", nights_only())
    expect read_line(id) == "Open now, until Mon Jan 11 at 1:00 AM"
    set_clock("2027-01-11 00:30")
    expect read_line(id) == "Open now, until 1:00 AM"

    _ = signed_in("coordinator").send(Server.closures.add(closing("01-11")))
    expect read_line(id) == "Closed now. Opens Tue Jan 12 at 9:00 PM"
    set_clock("2027-01-10 22:00")
    expect read_line(id) == "Open now, until midnight"
  })
}

test "whole days begin and end at midnight" with scenarios, test_tabs {
  play(() => expect_lines(whole_days([:sunday, :monday]), [
    ("01-09 12:00", "Closed now. Opens at midnight"),
    ("01-10 12:00", "Open now"),
    ("01-11 12:00", "Open now, until midnight"),
    ("01-12 00:00", "Closed now. Opens Sun Jan 17 at 12:00 AM"),
  ]))
}

test "the line reads by Ramadan's hours once its dates are confirmed" with scenarios, test_tabs {
  play(() => {
    _ = confirm_ramadan()
    expect_lines(split_at_noon(), [
      ("02-10 09:00", "Closed now. Opens at 10:00 AM"),
      ("02-10 14:30", "Open now, until 3:00 PM"),
      ("03-03 15:00", "Closed now. Opens Sun Mar 14 at 8:00 AM"),
    ])
  })
}

test "an opening that's over 60 days away is left out" with scenarios, test_tabs {
  play(() => {
    _ = confirm_ramadan()
    holidays = [holiday(1, "Moving", "2027-01-10", "2027-03-31")]
    expect_lines(Schedule { ..split_at_noon(), holidays }, [
      ("01-30 12:00", "Closed now"),
      ("01-31 12:00", "Closed now. Opens Thu Apr 1 at 8:00 AM"),
    ])
  })
}

test "the line says what isn't certain while dates are unconfirmed or missing"
    with scenarios, test_tabs {
  play(() => {
    _ = with_ramadan()
    expect_lines(split_at_noon(), [
      ("02-07 14:00", "Closed now. Opens Mon Feb 8 at 10:00 AM, or maybe sooner"),
      ("02-08 09:00", "Not certain. If Ramadan begins on Tue Feb 9, it's open now"),
      ("02-08 11:00", "Open now, until at least 2:00 PM"),
      ("05-04 14:00", "Closed now. We can't say yet when it opens"),
      ("05-05 11:00", "We can't say if it's open now, since some dates are missing"),
    ])
  })
}

test "the line is in Arabic too" with scenarios, test_tabs {
  play(
    () => expect_lines(
      split_at_noon(),
      [
        ("01-10 07:59", "مغلق الآن. يفتح عند 8:00 ص"),
        ("01-10 08:00", "مفتوح الآن، حتى 2:00 م"),
        ("01-14 14:00", "مغلق الآن. يفتح الأحد 17 يناير الساعة 8:00 ص"),
      ],
      language: "ar",
    )
  )
}

// ## Out of touch with the server

const out_of_date = "We can't say if it's open now, since this page is out of date"

fn says_out_of_date(tab: BrowserTab, lines: Int, text: Str = out_of_date) -> Bool {
  lines_in(tab) == List.filled(lines, Text(text)) and tab.count(css(".is-open")) == 0
}

test "with no network or no server, every line says that it's out of date, until that's back"
    with scenarios, test_tabs {
  set_time_limit(2m)
  play(() => {
    _ = with_sample()
    (directory, office) = (open_tab("/offices"), open_tab("/offices/{office_named("Licensing")}"))
    (hours, is_offline) = (directory.texts(css(".week")), each(true, false))
    if is_offline { directory.set_network(:offline) } else { kill() }
    wait(100s)
    expect lines_in(directory)[4] == "Open now, until 2:30 PM"
    wait(18s)
    expect says_out_of_date(directory, 6) and says_out_of_date(office, 1)

    for tab in [directory, office] { tab.click("Dismiss") }
    wait(8m)
    set_clock("2027-01-10 18:00")
    expect says_out_of_date(directory, 6) and says_out_of_date(office, 1)
    expect directory.texts(css(".week")) == hours

    if is_offline { directory.set_network(:ok) } else { start([]) }
    wait(59s)
    expect lines_in(directory)[4] == "Closed now. Opens Mon Jan 11 at 7:30 AM"
    expect lines_in(office) == ["Closed now. Opens Mon Jan 11 at 7:30 AM"]
  })
}

test "the line says that it's out of date in Arabic too" with scenarios, test_tabs {
  play(() => {
    id = published("Permits", split_at_noon())
    tab = open_tab("{if each(true, false) { "/offices" } else { "/offices/{id}" }}?lang=ar")
    tab.set_network(:offline)
    wait(2m)
    expect says_out_of_date(
      tab,
      1,
      text: "لا يمكننا تأكيد أنه مفتوح الآن، لأن هذه الصفحة غير محدّثة",
    )
  })
}

test "a page that's in touch keeps its line, though nothing changes" with scenarios, test_tabs {
  set_time_limit(2m)
  play(() => {
    _ = with_sample()
    tab = open_tab("/offices")
    for time in ["01-10 12:00", "01-10 14:24"] {
      set_clock("2027-{time}")
      wait(2s)
      expect scenarios.consistently(5m, () => lines_in(tab)[4] == "Open now, until 2:30 PM")
    }
  })
}

type Seconds = Int where 1 <= it <= 150

// A device that sleeps has its clock go on while its timers stand still.
type Event = lose_network | stop_server | reconnect | hide | show | follow_link | back | sleep
type Events = List<(Event, Seconds)> where 3 <= it.size <= 6

// Each time is when that last began.
data Visitor {
  tab: BrowserTab,
  is_offline: Bool = false,
  is_server_stopped: Bool = false,
  lost_at: Moment? = none,
  regained_at: Moment? = none,
  watching_since: Moment?,
  links_followed: Int = 0,
}

fn Visitor.undergo(edit self, event: Event) {
  match event {
    :lose_network => {
      @tab.set_network(:offline)
      @is_offline = true
    }
    :stop_server => {
      if not @is_server_stopped { kill() }
      @is_server_stopped = true
    }
    :reconnect if @lost_at is not none => {
      if @is_server_stopped { start([]) }
      @tab.set_network(:ok)
      (@is_offline, @is_server_stopped) = (false, false)
      (@lost_at, @regained_at) = (none, Clock.now())
    }
    :hide => {
      @tab.hide()
      @watching_since = none
    }
    :show if @watching_since is none => {
      @tab.show()
      @watching_since = Clock.now()
    }
    :follow_link if @is_in_touch() and @watching_since is not none => {
      @tab.click(if @tab.address() == "/offices" { "Permits" } else { "Offices" })
      @links_followed += 1
    }
    :back if @links_followed > 0 and @watching_since is not none => {
      @tab.back()
      @links_followed -= 1
      @watching_since = Clock.now()
    }
    :sleep => {
      scenarios.move_clock(10m)
      @regained_at = @regained_at.map(it => it + 10m)  // It can't reconnect in its sleep.
      if @watching_since is not none { @watching_since = Clock.now() }

      // The server's clock has jumped too, so a page that's in touch gets time for its next reply.
      if @is_in_touch() {
        expect scenarios.consistently(3s, () => not lines_in(@tab).has(out_of_date))
      } else {
        wait(if @lost_at is none { 3s } else { 1s })
      }
    }
    else => {}
  }

  if @lost_at is none and (@is_offline or @is_server_stopped) { @lost_at = Clock.now() }
}

fn Visitor.is_in_touch(self) -> Bool { @lost_at is none and has_passed(1m, @regained_at) != false }

fn has_passed(time: Duration, since: Moment?) -> Bool? { since.map(it => Clock.now() - it >= time) }

fn Visitor.expect_a_true_line(self) {
  if @watching_since is none { return }
  (lines, has_settled) = (lines_in(@tab), has_passed(11s, @watching_since) == true)
  if Clock.now() >= moment_of(at("01-10 14:02")) { expect @tab.count(css(".is-open")) == 0 }
  if has_passed(2m, @lost_at) == true {
    expect not lines.any(it => it.starts_with("Open") or it.starts_with("Closed"))
    if has_settled { expect lines.all(it => it == out_of_date) }
  }

  if @is_in_touch() {
    expect not lines.has(out_of_date)
    if has_settled {
      expect lines == ["Open now, until 2:00 PM"]
        or lines == ["Closed now. Opens Mon Jan 11 at 8:00 AM"]
    }
  }
}

fn expect_true_lines(events: [(Event, Seconds)]) {
  set_clock("2027-01-10 13:57")
  _ = published("Permits", split_at_noon())
  var visitor = Visitor { tab: open_tab("/offices"), watching_since: Clock.now() }
  for (event, seconds) in events {
    visitor.undergo(event)
    visitor.expect_a_true_line()
    for _ in 0..seconds {
      wait(1s)
      visitor.expect_a_true_line()
    }
  }
}

test "a line is never two minutes old, and is only called out of date while the page is out of touch" (
  events: Events,
) with scenarios, test_tabs {
  set_time_limit(3m)
  play(() => expect_true_lines(events + [(:show, 125)]))
}

test "an old line doesn't count as new after Back, a hidden tab or sleep"
    with scenarios, test_tabs {
  set_time_limit(2m)
  trouble = each(Event.reconnect, Event.lose_network, Event.stop_server)
  stories: List<List<(Event, Seconds)>> = [
    [(:follow_link, 130), (trouble, 1), (:back, 125)],
    [(:follow_link, 1), (trouble, 125), (:back, 15)],
    [(:hide, 1), (trouble, 150), (:show, 15)],
    [(trouble, 1), (:sleep, 15), (:reconnect, 70)],
  ]

  play(() => expect_true_lines(stories[each(0..4)]))
}
