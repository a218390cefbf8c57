// The parts that Ramadan's screen and Eid al-Adha's both have.
import icons { Icon }
import messages { translate }
import ../../share/calendar { HijriYear }
import ./words

pub view YearHeader(year: HijriYear, title: Str, subtitle: Str) {
  <title>{title}</title>
  <header>
    <hgroup><h1>{title}</h1><p>{subtitle}</p></hgroup>
    <YearLinks year={year}/>
  </header>
}

view YearLinks(year: HijriYear) {
  <nav class="row" aria-label={translate("Other years")}>
    if HijriYear.of(year - 1) is some(earlier) {
      <a class="button ghost" href="?year={earlier}">
        <Icon name={icons.chevron_left} class="mirrored"/>
        "{earlier}"
      </a>
    }
    if HijriYear.of(year + 1) is some(later) {
      <a class="button ghost" href="?year={later}">
        "{later}"
        <Icon name={icons.chevron_right} class="mirrored"/>
      </a>
    }
  </nav>
}

// Each change has its description and its time.
pub view History(changes: [(Text, Moment)]) {
  <section class="history">
    <h2>{translate("History")}</h2>
    <ul class="list">
      for i, (text, at) in changes key i {
        <li>
          <div><span>{text}</span><small>{words.moment_text(at)}</small></div>
        </li>
      }
    </ul>
  </section>
}
