import test_tabs { open_tab }
import server/scenarios
import ./main { play }

test "a visitor with no account finds a new directory empty" with scenarios, test_tabs {
  play(() => {
    expect open_tab("/offices").is_visible("No offices have been listed yet.")
  })
}
