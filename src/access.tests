import calls { Edit, Seen }
import time
import server/access_test { Customer }
import server/scenarios { TestClient, anonymous }
import server/two_worlds
import ../share/ministry { adha_holiday, national_day }
import ../share/schedule { civil_service }
import ./closures { Listed }
import ./helpers {
  confirming_adha, confirming_ramadan, entering_adha, entering_ramadan, invited, named, saving,
  signed_in, taking_adha_back, taking_ramadan_back,
}
import ./hours
import ./main { play }
import ./management
import ./people
import ./sample
import ./visits

// This fails if a user can see or change what's another's, or use what's only for coordinators. It
// finds each export by itself.
test "each route keeps users apart" with scenarios {
  set_time_limit(5m)
  access_test.run(play, set_up_users, [
    :shared("/_calls/reset/*"), :shared("/_calls/offices/*"),
    :shared("/_calls/visits/*"), :shared("/_calls/dates/of_year"),
    :shared("/_calls/adha_dates/of_year"), :shared("/_calls/closures/list"),
    :shared("/_calls/open_now/*"),
  ])
}

// This plays a scene twice, changing only a secret, and fails if any route then sends an outsider
// something different.
test "only a coordinator can tell what someone's email address is" with scenarios {
  set_time_limit(5m)
  two_worlds.run(play, worlds => {
    (coordinator, (bo, _)) = (signed_in("coordinator"), invited("bo"))
    _ = worlds.secretly_either(
      owner: coordinator,
      outsiders: [bo, anonymous()],
      () => coordinator.post_call(Server.people.invite("Ann", "ann@example.com", :editor)),
      () => coordinator.post_call(Server.people.invite("Ann", "amy@example.com", :editor)),
    )

    try_the_rest(bo, "none")
  })
}

test "only a coordinator can tell who edits an office" with scenarios {
  set_time_limit(5m)
  two_worlds.run(play, worlds => {
    (coordinator, (bo, _), (_, ann_id)) = (signed_in("coordinator"), invited("bo"), invited("ann"))
    permits = coordinator.send(Server.management.add(named("Permits")))
    _ = worlds.secretly(owner: coordinator, outsiders: [bo, anonymous()], () => {
      coordinator.post_call(Server.management.add_editor(permits, ann_id))
    })

    try_the_rest(bo, permits)
  })
}

// Makes the calls whose arguments two_worlds can't find by itself.
fn try_the_rest(editor: TestClient, office_id: Str) {
  march = time.YearMonth { year: 2027, month: 3 }
  for outsider in [copy editor, anonymous()] {
    _ = outsider.post_call(Server.visits.month(march, [office_id]))
    _ = outsider.post_call(Server.hours.save(office_id, Edit.of(none, some(civil_service()))))
    _ = outsider.post_call(Server.sample.load())
    _ = outsider.post_call(entering_ramadan())
    _ = outsider.post_call(confirming_ramadan(:first, "2027-02-08"))
    _ = outsider.post_call(taking_ramadan_back())
    _ = outsider.post_call(entering_adha(16, 17))
    _ = outsider.post_call(confirming_adha(16))
    _ = outsider.post_call(taking_adha_back())
    _ = outsider.post_call(Server.closures.add(national_day()))
    _ = outsider.post_call(Server.closures.update("none", Edit.of(national_day(), adha_holiday())))
    _ = outsider.post_call(Server.closures.remove(Seen.of(Listed {
      id: "none",
      closure: national_day(),
    })))
  }
}

// This is called for each of two users, on one server.
fn set_up_users(name: Str) -> Customer {
  ((editor, editor_id), (signed_out, _)) = (invited(name), invited("old-{name}"))
  expect signed_out.post("/_calls/sign_out", "").status() == 204
  (coordinator, (leaver, leaver_id)) =
    (signed_in("coordinator"), invited("left-{name}", :coordinator))
  office = coordinator.send(Server.management.add(named(name)))
  coordinator.send(Server.management.add_editor(office, editor_id))
  coordinator.send(Server.management.add_editor(office, leaver_id))
  _ = coordinator.send(Server.management.update(office, Edit.of(named(name), named(name))))
  _ = editor.send(saving(office, civil_service()))
  closure = coordinator.send(Server.closures.add(adha_holiday()))
  _ = coordinator.send(Server.closures.update(closure, Edit.of(adha_holiday(), national_day())))
  _ = coordinator.send(Server.closures.update(closure, Edit.of(national_day(), adha_holiday())))
  Customer {
    people: [editor],
    staff: [copy coordinator],
    staff_only: [
      "/_calls/people/*",
      "/_calls/management/*",
      "/_calls/sample/*",
      "/_calls/dates/* except /_calls/dates/of_year",
      "/_calls/adha_dates/* except /_calls/adha_dates/of_year",
      "/_calls/closures/* except /_calls/closures/list",
    ],
    refused: [(signed_out, "/_calls/account/change_password")],
    leavers: [(leaver, coordinator.new_call(Server.people.set_disabled(leaver_id, true)))],
  }
}
