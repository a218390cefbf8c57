// In a scene the page and the server share a clock, and fail together, so these fake the server.
import test_server { TestRequest, TestResponse, text_response }
import test_tabs { css, open_tab, wait }

type FakeMinistry { clock_ahead: Duration, has_lines: Bool = true }

FakeMinistry is Server {
  fn handle(edit self, request: TestRequest) -> TestResponse? {
    match request.path {
      "/_calls/account/me" => answer("null")
      "/_calls/offices/list" => answer(offices)
      "/_calls/open_now/report" if @has_lines => {
        as_of = Clock.now() + @clock_ahead
        answer(`{"as_of": "` + "{as_of}" + `", "lines": ` + lines + "}")
      }
      else => text_response(500, "")
    }
  }
}

fn answer(body: Str) -> TestResponse {
  TestResponse { status: 200, body, headers: [("content-type", "application/json")] }
}

const offices = `[{"id": "1", "may_edit_hours": false, "profile": {"name": {"english": "Permits"}, "location": {}}}]`
const lines = `[{"id": "1", "today": 0, "status": "open"}]`

test "a device whose clock is a day out keeps its line, until just that stops coming"
    with test_tabs, Server = FakeMinistry { clock_ahead: each(-24h, 24h) } {
  tab = open_tab("/offices")
  for _ in 0..60 {
    expect tab.texts(css(".is-open")) == ["Open now"]
    wait(5s)
  }

  Server.has_lines = false
  wait(2m)
  expect tab.texts(css(".open-line"))
    == ["We can't say if it's open now, since this page is out of date"]
  Server.has_lines = true
  wait(1m)
  expect tab.texts(css(".is-open")) == ["Open now"]
}
