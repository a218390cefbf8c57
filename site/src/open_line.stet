// The line under an office's name, which says whether it's open now.
import icons { Icon }
import messages { translate }
import ../../share/calendar { Day }
import ../../share/spans
import ../../src/open_now { Line, When }
import ./condition_words { condition_text }
import ./freshness { Freshness }
import ./words { day_text, minute_text }

table Say                         | text: Literal? {
  open_until(when: Text)          | `Open now, until {when}`
  open_until_at_least(when: Text) | `Open now, until at least {when}`
  opens(when: Text)               | `Closed now. Opens {when}`
  opens_by(when: Text)            | `Closed now. Opens {when}, or maybe sooner`
  open_if(condition: Text)        | `Not certain. {condition}, it's open now`
  at(time: Text)                  | `at {time}`
  day_at(day: Text, time: Text)   | `{day} at {time}`
}

Say is translated

pub view OpenLine(line: Line, freshness: Freshness) {
  live out_of_date = translate("We can't say if it's open now, since this page is out of date")
  live is_open = line.status is :open | :open_until(_) | :open_until_at_least(_)
  live is_unsure = line.status is :open_if(_) | :unknown

  match freshness {
    :unwatched | :current => {
      <p
        class="open-line"
        class.is-open={@is_open}
        class.is-unsure={@is_unsure}
        data-expired={if freshness is :unwatched { @out_of_date }}
      >
        if @is_open {
          <span><Icon name={icons.circle_check}/></span>
        } else if @is_unsure {
          <span><Icon name={icons.moon}/></span>
        }
        <span>{line_text(line)}</span>
      </p>
    }
    :rechecking => <p class="open-line">"…"</p>
    :out_of_date => {
      <p class="open-line is-unsure">
        <span><Icon name={icons.cloud_off}/></span>
        <span>{@out_of_date}</span>
      </p>
    }
  }
}

fn line_text(line: Line) -> Text {
  match line.status {
    :open => translate("Open now")
    :open_until(when) => say(:open_until(when_text(when, line.today)))
    :open_until_at_least(when) => say(:open_until_at_least(when_text(when, line.today)))
    :closed => translate("Closed now")
    :opens(when) => say(:opens(opening_text(when, line.today)))
    :opens_by(when) => say(:opens_by(opening_text(when, line.today)))
    :opening_unknown => translate("Closed now. We can't say yet when it opens")
    :open_if(condition) => say(:open_if(condition_text(condition)))
    :unknown => translate("We can't say if it's open now, since some dates are missing")
  }
}

// As in "2:00 PM", "midnight" or "Sun Jan 17 at 8:00 AM".
fn when_text(when: When, today: Day) -> Text {
  time_today(when, today) else say(:day_at(day_text(when.day), minute_text(when.minute)))
}

// The same, with "at" before a time that has no day.
fn opening_text(when: When, today: Day) -> Text {
  if time_today(when, today) is some(time) { say(:at(time)) } else { when_text(when, today) }
}

// Tonight's midnight counts as today's.
fn time_today(when: When, today: Day) -> Text? {
  if when.day == today { return minute_text(when.minute) }
  if when.day == today + 1 and when.minute == 0 { minute_text(spans.minutes_in_day) } else { none }
}
