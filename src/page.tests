// Getting around the page, whichever screen is open.
import test_tabs
import server/scenarios
import ./account { signed_in }
import ./main { play }

with scenarios

test "the header leads back to the overview" with test_tabs {
  play(() => {
    tab = signed_in("admin").open_tab("/messages")
    tab.click("Overview")
    expect tab.address() == "/" and tab.attribute("Overview", "aria-current") == "page"
  })
}
