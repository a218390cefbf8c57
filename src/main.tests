// Scenes run the real main on a simulated network, disk and clock.
import tasks
import server/scenarios
import ./helpers { signed_in }  // so that stet eval has it

// Starts the server and runs a scene. It starts on Monday 2027-03-01, at noon in Riyadh.
pub fn play(scene: fn()) {
  settings: [Str] = [
    "ADMIN_EMAIL=coordinator@example.com",
    "ADMIN_PASSWORD=a-password",
    "SMTP={scenarios.mail_relay_address("smtp")}",
    "MAIL_FROM=app@example.com",
    "SITE_URL=https://app.example",
  ]

  scenarios.run(main, settings: settings, scene)
}

// Makes the calls at the same time, and returns their results. The test runs again for each order.
pub fn at_once<T: Owned>(count: Size, call: fn(Int) -> T) -> List<T> {
  simulate(only: [], () => tasks.map_index(count, i => call(i)))
}
