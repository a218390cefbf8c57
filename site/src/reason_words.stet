// How to say which closures shut an office, or may.
import locale
import messages { translate }
import ../../share/profile
import ../../src/reasons { Cause, Shut }

table Say                                    | text: Literal? {
  closed_for(office: Text, reasons: Text)    | `{office} is closed for {reasons}.`
  may_close_for(office: Text, reasons: Text) | `{office} may be closed for {reasons}.`
  by_ministry(reason: Text)                  | `{reason} (a ministry closure)`
  by_ministry_for_adha(reason: Text)         | `{reason} (the ministry's Eid al-Adha closure)`
  of_eve(reason: Text)                       | `{reason}, which cancels its hours after midnight`
}

Say is translated

// If a closure is sure to shut it, those that only may are left out. So is its own Adha closure, if
// the ministry's is given.
pub fn shut_text(name: Text, office: Shut) -> Text {
  sure = office.reasons.filter(it => it.is_sure)
  given = if sure.is_empty() { office.reasons } else { sure }
  has_ministrys_adha = given.any(it => it.cause is :ministry(_, :adha(_)))
  var texts = List<Text>()
  for reason in given {
    if has_ministrys_adha and reason.cause is :adha(_) { continue }
    var text = cause_text(reason.cause)
    if reason.is_of_eve { text = say(:of_eve(text)) }
    if not texts.has(text) { texts.push(text) }
  }

  reasons = locale.list(texts)
  say(if office.is_sure { :closed_for(name, reasons) } else { :may_close_for(name, reasons) })
}

fn cause_text(cause: Cause) -> Text {
  match cause {
    :eid(_) => translate("Eid al-Fitr")
    :adha(_) => translate("Eid al-Adha")
    :holiday(it) => if profile.shows_nothing(it.reason) {
      translate("a holiday")
    } else {
      it.reason
    }
    :ministry(reason, :dates(_)) => say(:by_ministry(reason))
    :ministry(reason, :adha(_)) => say(:by_ministry_for_adha(reason))
  }
}
