// The day as a chart, with a row for each office, so that a visitor can see which one limits them.
import icons { Icon }
import locale
import messages { translate }
import ../../share/availability { Availability }
import ../../share/schedule { Regime }
import ../../share/spans { Span }
import ../../src/visits { OfficeDay, Plan }
import ./clock
import ./words { office_name, span_text }

table Say               | text: Literal? {
  add(office: Text)     | `Add {office} to my visit`
  drop(office: Text)    | `Take {office} off my visit`
  certain(times: Text)  | `Open {times}`
  possibly(times: Text) | `Possibly {times}`
}

Say is translated

// `on.add` and `on.drop` are given the id of an office to add to the visit, or to take off it.
pub view Timeline(plan: Plan, on.add: Text, on.drop: Text) {
  live axis = axis_for(plan.chosen + plan.others)
  live now: Int? = if plan.day == clock.today and @axis.has(clock.minute) {
    clock.minute
  } else {
    none
  }

  if not plan.chosen.is_empty() {
    <section id="chosen">
      <header>
        <h2>{translate("Your visit")}</h2>
        <Key/>
      </header>
      <Hours axis={@axis}/>
      <ul>
        for office in plan.chosen {
          <OfficeRow
            office={office}
            axis={@axis}
            now={@now}
            is_chosen={true}
            on.press={on.drop(office.id)}
          />
        }
        if plan.chosen.size > 1 {
          <li class="lane" id="together">
            <b>{translate("All together")}</b>
            <Track open={plan.together} axis={@axis} now={@now}/>
          </li>
        }
      </ul>
    </section>
  }
  if not plan.others.is_empty() {
    <section id="others">
      <header>
        if plan.chosen.is_empty() {
          <h2>{translate("Offices on this day")}</h2>
          <Key/>
        } else {
          <h2>{translate("Other offices")}</h2>
        }
      </header>
      <Hours axis={@axis}/>
      <ul>
        for office in words.by_name(plan.others) {
          <OfficeRow
            office={office}
            axis={@axis}
            now={@now}
            is_chosen={false}
            on.press={on.add(office.id)}
          />
        }
      </ul>
    </section>
  }
}

// The working day, widened by steps of two hours until it holds every office's times.
fn axis_for(offices: [OfficeDay]) -> Span {
  var from = 8 * 60, until = 16 * 60
  for office in offices {
    for span in office.open.certain + office.open.uncertain {
      from = min(from, span.from / 120 * 120)
      until = max(until, span.until.ceil_div(120) * 120)
    }
  }

  Span { from, until }
}

fn percent(minutes: Int, axis: Span) -> F64 { F64(minutes) * 100.0 / F64(axis.until - axis.from) }

view Key() {
  <p class="key" aria-hidden="true">
    <span><i class="bar certain"></i>{translate("Certain")}</span>
    <span><i class="bar uncertain"></i>{translate("Depends on the announcement")}</span>
  </p>
}

view Hours(axis: Span) {
  <div class="lane hours" aria-hidden="true">
    <div class="ticks" class.crowded={axis.until - axis.from > 10 * 60}>
      for minute in axis.from..axis.until by 120 {
        <span>{words.minute_text(minute).replace(":00", "")}</span>
      }
    </div>
  </div>
}

view OfficeRow(office: OfficeDay, axis: Span, now: Int?, is_chosen: Bool, on.press) {
  live name = office_name(office)

  <li class="lane">
    <div class="name">
      if office.profile is none {
        <span>{@name}</span>
      } else {
        <a href="/offices/{office.id}">{@name}</a>
      }
      <small>{regime_text(office)}</small>
    </div>
    <Track open={office.open} axis={axis} now={now}/>
    <button
      class="icon small"
      class.ghost={is_chosen}
      aria-label={say(if is_chosen { :drop(@name) } else { :add(@name) })}
      on.click={on.press()}
    >
      if is_chosen { <Icon name={icons.x}/> } else { <Icon name={icons.plus}/> }
    </button>
  </li>
}

fn regime_text(office: OfficeDay) -> Text {
  if not office.has_hours { return translate("No hours published") }
  words.either(office.regimes.map(regime => regime_name(regime)))
}

fn regime_name(regime: Regime) -> Text {
  match regime {
    :ordinary => translate("Ordinary hours")
    :ramadan => translate("Ramadan hours")
    :eid => translate("Eid al-Fitr closure")
    :adha => translate("Eid al-Adha closure")
    :holiday => translate("Holiday")
  }
}

view Track(open: Availability, axis: Span, now: Int?) {
  <div class="day">
    <div class="track" style.background-size="{percent(120, axis)}% 100%" aria-hidden="true">
      for span in open.certain key span.from { <Bar span={span} axis={axis} is_certain={true}/> }
      for span in open.uncertain key span.from { <Bar span={span} axis={axis} is_certain={false}/> }
      if now is some(minute) {
        <i class="now" style.inset-inline-start="{percent(minute - axis.from, axis)}%"></i>
      }
    </div>
    <small class="caption">
      if not open.certain.is_empty() { <span>{say(:certain(times_text(open.certain)))}</span> }
      if not open.uncertain.is_empty() {
        <span class="possibly">{say(:possibly(times_text(open.uncertain)))}</span>
      }
      if open.certain.is_empty() and open.uncertain.is_empty() {
        <span>{translate("No times")}</span>
      }
    </small>
  </div>
}

fn times_text(spans: [Span]) -> Text { locale.list(spans.map(span => span_text(span))) }

view Bar(span: Span, axis: Span, is_certain: Bool) {
  <i
    class={if is_certain { "bar certain" } else { "bar uncertain" }}
    style.inset-inline-start="{percent(span.from - axis.from, axis)}%"
    style.width="{percent(span.until - span.from, axis)}%"
  ></i>
}
