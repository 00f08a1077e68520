// These measure the page, so they run in Chromium.
import calls { Edit }
import random
import test_tabs { css }
import server/scenarios
import ./account
import ./helpers/accounts { joined, signed_in }
import ./helpers/houses { lived_in }
import ./main { play }
import ./people
import ./roles { Role }

test "a long name stays inside the header's margin, and leaves the house's name on one line"
    with scenarios, test_tabs {
  play(() => {
    sam = signed_in("steward")
    tab = sam.open_tab("/")
    tab.resize(1280, 800)
    (brand, menu) = (tab.bounding_box(css(".brand")), tab.bounding_box("Account"))
    _ = sam.send(Server.account.rename(Edit.of("Steward", "W".repeat(100))))
    tab.reload()
    expect tab.bounding_box(css(".brand")) == brand
    long_menu = tab.bounding_box("Account")
    expect long_menu.x + long_menu.width == menu.x + menu.width
  })
}

test "the header holds the longest names, in a window of any width" with scenarios, test_tabs {
  play(() => {
    sam = signed_in("steward")
    name = each("W".repeat(100), "Wolfgang A".repeat(10))
    _ = sam.send(Server.account.rename(Edit.of("Steward", name)))
    tab = sam.open_tab("/house")
    tab.type("House name", "The Old Vicarage, Market Drove")
    tab.click("Save")
    for width in [390, 800, 1024, 1280, 1920] {
      tab.resize(width, 800)
      expect not tab.overflows_horizontally(css(".shell > header"))
      bar = tab.bounding_box(css(".shell > header"))
      (brand, menu) = (tab.bounding_box(css(".brand")), tab.bounding_box("Account"))
      expect brand.height < bar.height and menu.height < bar.height
      expect menu.x + menu.width <= bar.width - brand.x  // The margins are equal.
      expect not menu.overlaps(brand) and not menu.overlaps(tab.bounding_box(css("nav")))
    }
  })
}

test "what's about to lapse is above the book on a phone, and beside it on a wide screen"
    with scenarios, test_tabs {
  play(() => {
    tab = lived_in().bo.open_tab("/")
    (lapsing, book) = (css("[aria-label='About to lapse']"), css(".chapters"))
    tab.resize(390, 800)
    above = tab.bounding_box(lapsing)
    expect above.y + above.height <= tab.bounding_box(book).y

    tab.resize(1280, 800)
    (beside, pages) = (tab.bounding_box(lapsing), tab.bounding_box(book))
    expect beside.y == pages.y and pages.x + pages.width <= beside.x
    waiting = tab.bounding_box(css("[aria-label='Waiting to start']"))
    expect waiting.x == beside.x and 0.0 < waiting.y - (beside.y + beside.height) < 40.0
  })
}

test "News can be reached at any width, with a count beside every link that has one"
    with scenarios, test_tabs {
  play(() => {
    (sam, _) = (lived_in().sam, joined("mal"))
    tab = sam.open_tab("/")
    news = css("nav a[href='/news']")
    for width in [390, 770, 800, 1280] {
      tab.visit("/")
      tab.resize(width, 800)
      expect tab.texts(css("nav .badge")) == ["1 about to lapse", "18 unread", "1 at the door"]
      expect not tab.overflows_horizontally(css(".shell > header"))
      expect not tab.overflows_horizontally(css("nav"))
      tab.click(news)
      expect tab.texts(css("h1")) == ["News"]
    }
  })
}

test "a steward reads each newcomer's address to its last letter, and lets them in"
    with scenarios, test_tabs {
  play(() => {
    addresses: List<Text> = [
      "charlotte.jones@example.com",
      "charlotte.jones@example.net",
      "{"a".repeat(60)}@{"b".repeat(35)}.org",
    ]
    for address in addresses { _ = joined("Charlotte", address) }
    tab = signed_in("steward").open_tab("/house")
    tab.resize(each(320, 390, 1280), 800)
    for address in addresses {
      expect tab.is_visible(address)
      expect not tab.overflows_horizontally(css("li small", text: address))
      expect not tab.overflows_horizontally(css("html"))
      tab.click("Let in {address}")
    }

    expect tab.count(css("nav .badge")) == 0
  })
}

// A mail's address has up to 64 characters before its @, and 254 in all.
fn drawn_address(number: Int, edit dice: random.Rng) -> Text {
  labels = List.filled_by(1 + dice.below(3), _ => "m".repeat(1 + dice.below(61)))
  "{number}{"w".repeat(dice.below(64))}@{labels.join(".")}.org"
}

test "nothing in anyone's row on House is cut off or covered, at any width"
    with scenarios, test_tabs {
  set_time_limit(2m)
  play(() => {
    sam = signed_in("steward")
    var dice = random.new(each(0..12))
    for number in 0..8 {
      (name, address) = ("W".repeat(1 + dice.below(100)), drawn_address(number, edit dice))
      if number < 4 {
        _ = joined(name, address)
      } else {
        sam.send(Server.people.invite(name, address))
      }

      id = sam.send(Server.people.list())[number + 1].id
      sam.send(Server.people.set_role(id, Role.all[dice.below(3)]))
      sam.send(Server.people.set_disabled(id, dice.below(3) == 0))
    }

    tab = sam.open_tab("/house")
    for width in [320, 321 + dice.below(160), 481 + dice.below(415), 896, 1920] {
      tab.resize(width, 800)
      expect tab.texts(css("li small")) == sam.send(Server.people.list()).map(it => it.email)
      expect not tab.overflows_horizontally(css("html, li, li div, li small, li .badge"))
      parts = tab.bounding_boxes(css("li small, li .badge, li button"))
      for i, part in parts {
        expect 0.0 <= part.x and part.x + part.width <= F64(width)
        expect not parts[..i].any(other => other.overlaps(part))
      }
    }
  })
}
