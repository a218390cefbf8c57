// The planner's answer: the certain times, and apart from them, those that depend on the moon.
import browser { window }
import icons { Icon }
import locale
import messages { translate }
import widgets/toasts
import ../../share/calendar { Day }
import ../../share/conditions { Condition }
import ../../share/ramadan { End }
import ../../share/spans { Span }
import ../../src/visits { Plan }
import ./announcement
import ./clock
import ./condition_words { condition_text }
import ./hijri_words { hijri_text }
import ./reason_words { shut_text }
import ./words { day_text }

table Say                              | text: Literal? {
  all_open(count: Int)                 | `{count, plural, one {The office is open} =2 {Both offices are open} other {All # offices are open}} at these times, whatever is announced.`
  no_hours(offices: Text)              | `We have no hours for {offices}, so we can't promise any time.`
  not_covered(first: Text, last: Text) | `This day is outside the years that we cover, so we can't promise any time. They are the Hijri years 1400 to 1600, from {first} to {last}.`
  no_adha(year: Int)                   | `This day is near Eid al-Adha {year}, whose possible days haven't been entered yet. So we can't promise any time.`
  next_day(day: Text)                  | `Next day with a certain time: {day}`
}

Say is translated

pub view Answer(plan: Plan, on.pick: Day) {
  live has_time_left = plan.together.certain.any(span => not has_passed(plan.day, span))

  <div class="card stack answer" aria-live="polite">
    <div class="row">
      <hgroup>
        <h2>{words.full_day_text(plan.day)}</h2>
        if hijri_text(plan) is some(text) { <p id="hijri">{text}</p> }
      </hgroup>
      if not plan.chosen.is_empty() { <CopyLink plan={plan}/> }
    </div>
    if plan.day < clock.today {
      <p class="alert warning">{translate("This day has passed.")}</p>
    }
    if obstacle(plan) is some(reason) {
      <p class="verdict" id="obstacle">{reason}</p>
      <ShutOffices plan={plan}/>
    } else {
      <div class="verdicts">
        <CertainTimes plan={plan}/>
        if not plan.together.branches.is_empty() { <DependentTimes plan={plan}/> }
      </div>
    }
    if not @has_time_left and plan.next_certain_day is some(next) {
      <div><button on.click={on.pick(next)}>{say(:next_day(day_text(next)))}</button></div>
    }
  </div>
}

// The link names the date even if it's today, since it may be opened on another day.
view CopyLink(plan: Plan) {
  fn copy_link() {
    offices = plan.chosen.map(office => copy office.id).join(",")
    address: Href = "/?date={calendar.date_of(plan.day)}&offices={offices}"
    if await Clipboard.write("{window.origin}{address}") {
      toasts.show(translate("Link copied. It will show the latest times whenever it's opened."))
    } else {
      toasts.show(
        translate("The link couldn't be copied. Use the address bar instead."),
        kind: :error,
      )
    }
  }

  <button class="ghost small end" aria-label={translate("Copy link")} on.click={await copy_link()}>
    <Icon name={icons.link}/>
    <span class="wide-only">{translate("Copy link")}</span>
  </button>
}

// Says why there's no answer, if there isn't one.
fn obstacle(plan: Plan) -> Text? {
  if calendar.ramadan_ahead(plan.day) is none {
    (first, last) = (calendar.date_of(calendar.earliest_day), calendar.date_of(calendar.latest_day))
    return say(:not_covered(locale.date(first), locale.date(last)))
  }

  if plan.chosen.is_empty() and plan.others.is_empty() {
    return translate("No offices have been listed yet.")
  }

  if plan.outcomes.is_empty() {
    if calendar.adha_ahead(plan.day) is some(year) and calendar.adha_may_affect(year, plan.day) {
      return say(:no_adha(year))
    }

    return translate(
      "This day may be in Ramadan or Eid al-Fitr, and that year's possible dates haven't been entered yet. So we can't promise any time."
    )
  }

  if plan.chosen.is_empty() {
    return translate("Choose the offices that you need, to see when they're all open.")
  }

  if plan.chosen.any(office => office.profile is none) {
    return translate("One of these offices is no longer listed. Remove it to see the times.")
  }

  silent = plan.chosen.filter(office => not office.has_hours).map(it => words.office_name(it))
  if silent.is_empty() { none } else { say(:no_hours(locale.list(silent))) }
}

view CertainTimes(plan: Plan) {
  live spans = plan.together.certain

  <div class="verdict" class.certain={not @spans.is_empty()} id="certain">
    if not @spans.is_empty() {
      <h3><Icon name={icons.circle_check}/>{translate("Certainly open")}</h3>
      <Times day={plan.day} spans={@spans}/>
      <p>{say(:all_open(plan.chosen.size))}</p>
    } else {
      <h3><Icon name={icons.circle_slash}/>{translate("No certain time")}</h3>
      <p>{why_nothing_is_certain(plan)}</p>
      <ShutOffices plan={plan}/>
    }
  </div>
}

fn why_nothing_is_certain(plan: Plan) -> Text {
  if not plan.together.uncertain.is_empty() {
    return translate("Whether you can make this visit depends on the announcement.")
  }

  if plan.chosen.size == 1 { return translate("The office is closed on this day.") }
  translate("These offices aren't all open at any one time on this day.")
}

view ShutOffices(plan: Plan) {
  if not plan.shut.is_empty() {
    <ul id="shut">
      for office in plan.chosen {
        shut = plan.shut.first_where(it => it.id == office.id) else continue
        <li>{shut_text(words.office_name(office), shut)}</li>
      }
    </ul>
  }
}

view DependentTimes(plan: Plan) {
  live branches = plan.together.branches
  live needs = @branches.map(branch => conditions.picking_out(branch.outcomes, plan.outcomes))

  <div class="verdict depends" id="depends">
    <h3><Icon name={icons.moon}/>{translate("Depends on the announcement")}</h3>
    <dl>
      for i, branch in @branches key i {
        <dt>{condition_text(@needs[i])}</dt>
        <dd><Times day={plan.day} spans={branch.spans}/></dd>
      }
    </dl>
    if expectation_text(plan, @needs, clock.today) is some(text) { <p>{text}</p> }
  </div>
}

// Says when to expect the announcement that will settle all of these conditions.
fn expectation_text(plan: Plan, needs: [Condition], today: Day) -> Text? {
  if needs.any(it => it is :adha_on(_)) {
    return announcement.of_adha(try plan.adha).expectation_text(today)
  }

  end: End = if needs.all(it => it is :falls_on(:first, _)) { :first } else { :last }
  announcement.of_ramadan(try plan.ramadan, end).expectation_text(today)
}

view Times(day: Day, spans: [Span]) {
  <ul class="times">
    for span in spans key span.from {
      is_over = day == clock.today and has_passed(day, span)
      <li class.over={is_over}>
        <b>{words.span_text(span)}</b>
        if is_over { <small>{translate("Already over")}</small> }
      </li>
    }
  </ul>
}

fn has_passed(day: Day, span: Span) -> Bool {
  (day, Int(span.until)) <= (clock.today, clock.minute)
}
