// The header that goes around the screens.
import test_tabs { css }
import server/scenarios
import ./helpers { joined, signed_in }
import ./scenes { play }

with scenarios, test_tabs

test "the Home link leads home" {
  play(() => {
    tab = joined("ann").open_tab("/match")
    tab.click("Home")
    expect tab.address() == "/" and tab.is_visible("Have we met this whale before?")
  })
}

test "each link in the header leads to a screen of its own, and is then marked as current" {
  is_researcher = each(false, true)
  play(() => {
    tab = (if is_researcher { signed_in("admin") } else { joined("ann") }).open_tab("/account")
    labels = tab.texts(css("header nav a"))
    var addresses = Set<Text>()
    for label in labels {
      tab.click(css("header nav a", text: label))
      expect tab.texts(css("header [aria-current=page]")) == [label]
      addresses.add(tab.address())
    }

    expect addresses.size == labels.size and labels.size == if is_researcher { 6 } else { 3 }
  })
}
