// These measure the page, so they run in Chromium.
import calls { Edit }
import test_tabs { css }
import server/scenarios
import ./account { signed_in }
import ./main { play }

test "a long name stays inside the header's margin, and leaves the house's name on one line"
    with scenarios, test_tabs {
  play(() => {
    sam = signed_in("steward")
    tab = sam.open_tab("/")
    tab.resize(1280, 800)
    (brand, menu) = (tab.bounding_box(css(".brand")), tab.bounding_box("Account"))
    _ = sam.send(Server.account.rename(Edit.of("Steward", "W".repeat(100))))
    tab.reload()
    expect tab.bounding_box(css(".brand")) == brand
    long_menu = tab.bounding_box("Account")
    expect long_menu.x + long_menu.width == menu.x + menu.width
  })
}
