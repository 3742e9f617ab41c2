import test_tabs { open_tab }
import server/scenarios
import ./main { play }

with scenarios

test "a visitor to a new server is told that there are no gauges yet" with test_tabs {
  play(() => {
    expect open_tab("/").is_visible("No gauges have been listed yet.")
  })
}
