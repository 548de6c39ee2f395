// The header that goes around the screens.
import test_tabs
import server/scenarios
import ./account { joined }
import ./main { play }

with scenarios, test_tabs

test "the Home link leads home" {
  play(() => {
    tab = joined("ann").open_tab("/match")
    tab.click("Home")
    expect tab.address() == "/" and tab.is_visible("Have we met this whale before?")
  })
}
