// A made-up ministry, for trying the app out.
import calls
import time { Date }
import server/backend { Staff, Tx }
import ../share/calendar { Weekday, workweek }
import ../share/profile { Bilingual, Profile }
import ../share/schedule { FitrClosure, Holiday, Schedule, Shift, at }
import ./state { Hours, Office, State }

table Sample | english: Str           | arabic: Str          | place: Str                 | arabic_place: Str {
  service    | "Beneficiary Services" | "خدمة المستفيدين"    | "Main building, lobby"     | "المبنى الرئيسي، البهو"
  licensing  | "Licensing"            | "التراخيص"           | "Main building, floor 1"   | "المبنى الرئيسي، الدور الأول"
  documents  | "Document Attestation" | "تصديق الوثائق"      | "Main building, floor 2"   | "المبنى الرئيسي، الدور الثاني"
  cashier    | "Cashier"              | "الصندوق"            | "Main building, lobby"     | "المبنى الرئيسي، البهو"
  legal      | "Legal Affairs"        | "الشؤون القانونية"   | "North building, floor 3"  | "المبنى الشمالي، الدور الثالث"
  records    | "Records and Archives" | "الوثائق والمحفوظات" | "North building, basement" | "المبنى الشمالي، القبو"
}

// The coordinator becomes each office's editor, since only an editor can publish hours. The
// dates of Ramadan and Eid al-Adha are left for them to enter.
export mutation load(_: Staff, edit db: State, edit tx: Tx) {
  if db.offices.size() > 0 {
    fail calls.invalid("The sample can only go in an empty directory.")
  }

  year = calendar.date_of(calendar.riyadh_day(tx.now)).year
  holidays = national_holidays(year).filter(it => state.are_plausible(it.from, it.through, tx.now))
  adha = schedule.usual().adha
  for sample in Sample.all {
    id = tx.new_id()
    hours = Schedule { ..sample.schedule(), holidays, adha }
    db.offices.put(id, Office { profile: sample.profile(), editor_ids: [tx.user_id] })
    db.hours.put(id, Hours { schedule: hours, saved_at: tx.now })
  }
}

fn Sample.profile(self) -> Profile {
  Profile {
    name: Bilingual { english: @english, arabic: @arabic },
    location: Bilingual { english: @place, arabic: @arabic_place },
  }
}

fn Sample.schedule(self) -> Schedule {
  usual = schedule.usual()
  match self {
    :service => Schedule {
      ordinary: [shift(1, 8, 17), shift(2, 9, 13, days: [:saturday])],
      ramadan: [shift(3, 10, 16), shift(4, 21, 0)],
      eid: FitrClosure { through_shawwal_day: 3 },
    }
    :licensing => usual
    :documents => Schedule {
      ordinary: [shift(1, 8, 12), shift(2, 13, 15)],
      ramadan: [shift(3, 11, 16)],
      eid: FitrClosure { from_ramadan_day: 29, through_shawwal_day: 4 },
    }
    :cashier => Schedule {
      ordinary: [shift(1, 8, 14)],
      ramadan: [shift(2, 10, 15), shift(3, 21, 23, days: [:sunday, :tuesday])],
      eid: FitrClosure { through_shawwal_day: 4 },
    }
    :legal => Schedule { ..usual, ordinary: [shift(1, 9, 13)], ramadan: [shift(2, 12, 15)] }
    :records => Schedule {
      ..usual,
      ramadan: [shift(2, 10, 14, days: [:sunday, :monday, :wednesday])],
    }
  }
}

fn shift(id: Int, opens: time.Hour, closes: time.Hour, days: List<Weekday> = workweek) -> Shift {
  Shift { id, days, opens: at(opens, 0), closes: at(closes, 0) }
}

fn national_holidays(year: time.Year) -> List<Holiday> {
  (founding, national) = (Date { year, month: 2, day: 22 }, Date { year, month: 9, day: 23 })
  [
    Holiday { id: 10, reason: "يوم التأسيس · Founding Day", from: founding, through: founding },
    Holiday { id: 11, reason: "اليوم الوطني · National Day", from: national, through: national },
  ]
}
