import test_tabs
import server/scenarios
import /src/helpers { beach }
import /src/main { play }

test "a phone remembers to keep its screen on" with scenarios, test_tabs {
  play(() => {
    phone = beach().ann.open_tab("/")
    phone.click("Keep this screen on")
    phone.reload()
    expect phone.is_checked("Keep this screen on")
  })
}
