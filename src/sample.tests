import test_tabs { css }
import server/scenarios
import ./account { signed_in }
import ./main { play }
import ./people { invited }

test "only a coordinator can load the sample, and only into an empty directory"
    with scenarios, test_tabs {
  play(() => {
    ((ann, _), coordinator) = (invited("ann"), signed_in("coordinator"))
    expect not ann.open_tab("/offices").is_visible("Load a sample ministry")
    expect ann.send(Server.sample.load()) fails e and e.kind is :forbidden

    tab = coordinator.open_tab("/offices")
    tab.click("Load a sample ministry")
    expect tab.count(css(".row-link")) == 6 and not tab.is_visible("Not published")
    expect coordinator.send(Server.sample.load()) fails e and e.message.contains("empty directory")
  })
}
