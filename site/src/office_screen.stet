// One office's page.
import icons { Icon }
import messages { translate }
import ../../share/adha { Adha }
import ../../share/ramadan { Ramadan }
import ../../share/schedule { Holiday, Schedule }
import ../../src/account
import ../../src/adha_dates
import ../../src/closures
import ../../src/dates
import ../../src/offices
import ../../src/open_now
import ./clock
import ./closure_list { MinistryClosures }
import ./freshness
import ./layout { Shell }
import ./office_management { Management }
import ./open_line { OpenLine }
import ./timetable { ClosureDates, Week }
import ./words { local }

table Say              | text: Literal? {
  saved_at(when: Text) | `These hours were last saved on {when}.`
}

Say is translated

view OfficeScreen(id: Text) at "/offices/{id}" in Shell {
  live office = await Server.offices.one(id)
  live report = await Server.open_now.report(id)
  live year = await Server.dates.of_year(none)
  live adha_year = await Server.adha_dates.of_year(none)
  live ministry = await Server.closures.list()
  live me = await Server.account.me()
  live watch = freshness.watch(@report.as_of)

  <title>{local(@office.profile.name)}</title>
  <header>
    <hgroup>
      <h1>{local(@office.profile.name)}</h1>
      for line in @report.lines { <OpenLine line={line} freshness={@watch.freshness}/> }
      <p>{local(@office.profile.location)}</p>
    </hgroup>
    if @office.may_edit_hours {
      <a class="button" href="/offices/{id}/hours">
        <Icon name={icons.pencil}/>
        {translate("Change the hours")}
      </a>
    }
    if @office.schedule is not none {
      <a class="button primary" href="/?offices={id}">{translate("Plan a visit here")}</a>
    }
  </header>
  if @office.schedule is some(schedule) {
    <Hours schedule={schedule} dates={@year.ramadan} adha={@adha_year.adha}/>
    <Holidays holidays={schedule.holidays}/>
  } else {
    <p class="empty">{translate("This office hasn't published its hours yet.")}</p>
  }
  if @office.saved_at is some(at) {
    <p class="muted">{say(:saved_at(words.moment_text(at)))}</p>
  }
  <MinistryClosures office_id={id} all={@ministry}/>
  if @me?.is_coordinator == true { <Management id={id} profile={@office.profile}/> }
}

view Hours(schedule: Schedule, dates: Ramadan?, adha: Adha?) {
  <div class="columns hours-cards">
    <div class="card stack" id="ordinary">
      <h2><Icon name={icons.sun}/>{translate("Ordinary hours")}</h2>
      <Week shifts={schedule.ordinary}/>
    </div>
    <div class="card stack" id="ramadan">
      <h2><Icon name={icons.moon}/>{translate("Ramadan hours")}</h2>
      <Week shifts={schedule.ramadan}/>
    </div>
    <div class="card stack" id="eid">
      <h2><Icon name={icons.sparkles}/>{translate("Eid al-Fitr closure")}</h2>
      <p>{timetable.fitr_text(schedule.eid)}</p>
      if schedule.eid is some(closure) and dates is some(entered) {
        <ClosureDates
          year={entered.year}
          possible={entered.outcomes().map(it => closure.days(it))}
        />
      }
    </div>
    <div class="card stack" id="adha">
      <h2><Icon name={icons.sparkles}/>{translate("Eid al-Adha closure")}</h2>
      <p>{timetable.adha_text(schedule.adha)}</p>
      if schedule.adha is some(closure) and adha is some(entered) {
        <ClosureDates
          year={entered.year}
          possible={entered.remaining().days().map(it => closure.days(it))}
        />
      }
    </div>
  </div>
}

view Holidays(holidays: [Holiday]) {
  live coming =
    holidays.filter(it => it.through.day_number() >= clock.today).sorted_by(it => it.from)

  if not @coming.is_empty() {
    <section id="holidays">
      <h2>{translate("Other closures")}</h2>
      <ul class="list">
        for i, holiday in @coming key i {
          <li>
            <div>
              <span>{timetable.holiday_dates(holiday)}</span>
              <small><bdi>{holiday.reason}</bdi></small>
            </div>
          </li>
        }
      </ul>
    </section>
  }
}
