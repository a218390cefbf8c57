import calls { ExportCall, Seen }
import tasks
import server/scenarios { anonymous }
import ../share/schedule { civil_service, service_desk }
import ./account { signed_in }
import ./main { play }
import ./management { Removal, named, office_with_editor }
import ./offices
import ./people { id_of }

with scenarios

pub fn schedule_of(id: Str) -> Schedule? { anonymous().send(Server.offices.one(id)).schedule }

pub fn saving(id: Str, schedule: Schedule) -> ExportCall<Schedule?> {
  Server.hours.save(id, Edit.of(schedule_of(id), some(schedule)))
}

test "an office's hours can be changed by its editor, and by nobody else" {
  play(() => {
    ((ann, permits), (bo, _)) =
      (office_with_editor("Permits", "ann"), office_with_editor("Archive", "bo"))
    _ = ann.send(saving(permits, civil_service()))
    for outsider in [bo, signed_in("coordinator")] {
      expect not outsider.send(Server.offices.one(permits)).may_edit_hours
      expect outsider.send(saving(permits, service_desk())) fails e
        and e.message == "Only this office's editors can change its hours."
    }

    expect anonymous().send(saving(permits, service_desk())) fails e and e.kind is :signed_out
    expect ann.send(Server.offices.list()).map(it => it.may_edit_hours) == [true, false]
    expect schedule_of(permits) == civil_service()
  })
}

test "an editor who is taken off an office can't save what they had begun" {
  play(() => {
    ((ann, permits), coordinator) = (office_with_editor("Permits", "ann"), signed_in("coordinator"))
    begun = saving(permits, civil_service())
    coordinator.send(Server.management.remove_editor(permits, id_of(coordinator, "ann")))
    expect ann.send(begun) fails e and e.kind is :forbidden
  })
}

test "an office's hours go with it, and can't be saved afterward" {
  play(() => {
    (ann, permits) = office_with_editor("Permits", "ann")
    _ = ann.send(saving(permits, civil_service()))
    begun = saving(permits, service_desk())
    removal = Removal { id: permits, name: named("Permits").name }
    signed_in("coordinator").send(Server.management.remove(Seen.of(removal)))
    expect ann.send(begun) fails e and e.message == "That office isn't in the directory."
  })
}

test "of two saves that began from the same hours, one is kept and the other is refused" {
  play(() => {
    simulate(only: [], () => {
      (ann, permits) = office_with_editor("Permits", "ann")
      schedules = [civil_service(), service_desk()]
      attempts = schedules.map(schedule => saving(permits, schedule))
      replies = tasks.map_index(2, i => ann.post_call(attempts[i]))
      expect replies.count(reply => reply.status() == 200) == 1
      expect schedule_of(permits) == schedules[if replies[0].status() == 200 { 0 } else { 1 }]
    })
  })
}

test "impossible hours are refused even if they don't come from the page" {
  play(() => {
    (ann, permits) = office_with_editor("Permits", "ann")
    call = saving(permits, service_desk())
    for (good, bad, reason) in [
      ("12:00", "07:00", "Closing has to come after opening."),
      ("13:00", "11:00", "overlap on the same day"),
      (`"through_shawwal_day":3`, `"through_shawwal_day":16`, "from 1 to 15"),
    ] {
      reply = ann.post(call.path, call.body.replace(good, bad))
      expect reply.status() == 400 and reply.contains(reason)
    }

    expect schedule_of(permits) is none and ann.post(call.path, call.body).status() == 200
  })
}
