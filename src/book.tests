import test_tabs { css, open_tab }
import server/scenarios { becomes_true }
import ./helpers/accounts { moved_in, sign_in_by_form, signed_in }
import ./helpers/dates { skip_days }
import ./helpers/houses { Kitchen, lived_in }
import ./main { play }

test "a new house has an empty book, and signing out hides it" with scenarios, test_tabs {
  play(() => {
    tab = open_tab("/")
    sign_in_by_form(tab, "steward", "a-password")
    expect tab.is_visible("The book is empty")
    tab.click("Account")
    tab.click("Sign out")
    expect tab.is_visible("Sign in") and not tab.is_visible("The book is empty")
  })
}

test "README.md's first trial goes as it says" with scenarios, test_tabs {
  play(() => {
    tab = signed_in("steward").open_tab("/")
    tab.click("Write in an agreed rule")
    tab.type("Name", "Dishes")
    tab.type("Topic", "Kitchen")
    tab.type("Wording", "Within a day.")
    for step in ["Add to the book", "Propose a change to Dishes"] { tab.click(step) }
    tab.type("Wording to try", "Before bed.")
    tab.type("Days on trial", "2")
    for step in ["Propose it", "Start the trial…", "Start it today", "Rule book"] {
      tab.click(step)
    }

    expect tab.is_visible("Day 1 of 2 · Lapses tomorrow night")
    for wording in ["Before bed.", "Before bed.", "Within a day."] {
      expect tab.texts(css(".rule .wording")) == [wording]
      tab.click("Day after")
    }
  })
}

test "a rule that the steward writes in shows up on a housemate's open page"
    with scenarios, test_tabs {
  play(() => {
    (sam, ann) = (signed_in("steward").open_tab("/"), moved_in("ann").open_tab("/"))
    expect not ann.is_visible("Write in an agreed rule")
    sam.click("Write in an agreed rule")
    sam.type("Name", "Bins")
    sam.type("Topic", "Cleaning")
    sam.type("Wording", " ")
    sam.click("Add to the book")
    expect sam.is_visible("Word the rule in up to 600 characters.")
    sam.type("Wording", "Bins go out on Sunday.")
    sam.click("Add to the book")
    expect becomes_true(5s, () => ann.is_visible("Bins go out on Sunday."))
    expect ann.texts(css(".chapter h2")) == ["Cleaning"]
  })
}

test "today's book has each trial's wording, its day and what it replaces"
    with scenarios, test_tabs {
  play(() => {
    tab = lived_in().bo.open_tab("/")
    expect tab.texts(css(".chapter h2")) == ["Guests", "Noise", "Kitchen"]
    expect tab.texts(css(".rule .wording")) == [
      "Guests can stay two nights a week. Tell the group chat the day before.",
      "Keep it down after 10 pm, and use headphones for calls.",
      "Wash your dishes before you go to bed. Pans may soak until morning.",
      "Everyone has one shelf, and the door is shared.",
    ]
    expect tab.texts(css(".slip strong"))
      == ["Day 5 of 14 · Lapses after Fri 19 Mar", "Day 6 of 7 · Lapses tomorrow night"]
    expect tab.texts(css(".previous"))
      == ["In place of “Keep it down after 11 pm.”", "In place of “Wash your dishes within a day.”"]
    expect tab.count(css(".slip .day-marks span")) == 14 + 7
      and tab.count(css(".slip .reached")) == 5 + 6
  })
}

test "the book can be read on any day" with scenarios, test_tabs {
  play(() => {
    tab = lived_in().bo.open_tab("/?day=2027-03-05")
    expect tab.is_visible("Guests can stay four nights a week.")
    expect tab.is_visible("Day 5 of 5 · Lapsed after Fri 5 Mar")
    expect tab.is_visible("Day 1 of 7 · Lapses after Thu 11 Mar")
    expect not tab.has_text(css("main"), "tomorrow")
    tab.click("Day after")
    expect not tab.is_visible("Guests can stay four nights a week.")

    tab.type("Show the rules on", "2027-03-20")
    expect tab.has_text(css(".alert"), "You're looking ahead.")
    expect tab.texts(css(".rule .wording"))[..3] == [
      "Guests can stay three nights a week. Tell the group chat the day before.",
      "Keep it down after 11 pm.",
      "Wash your dishes within a day.",
    ]

    tab.type("Show the rules on", "2027-03-01")
    tab.click("Day before")
    expect tab.is_visible("No rule applies on this day.") and tab.count(css(".absent a")) == 4
    tab.click("Today")
    expect tab.is_visible("Wednesday, March 10, 2027")
  })
}

test "a book that's left open goes back to the old wording by itself" with scenarios, test_tabs {
  play(() => {
    tab = lived_in().bo.open_tab("/")
    skip_days(2)
    expect becomes_true(
      1m,
      () => tab.texts(css(".rule .wording")).has("Wash your dishes within a day."),
    )
  })
}
