import random
import test_tabs { css }
import unicode
import server/scenarios
import ./book
import ./helpers/accounts { moved_in, signed_in }
import ./helpers/actions { add_quiet_hours, proposed_rule, write_in }
import ./helpers/dates { march, skip_days }
import ./helpers/houses { lived_in }
import ./main { play }

// This is the heading that `add_quiet_hours` gives.
const quiet_hours = Heading { title: "Quiet hours", topic: :noise }

test "two rules can't have the same name until one is retired" with scenarios {
  play(() => {
    sam = signed_in("steward")
    (quiet, shouted) = (add_quiet_hours(sam), Heading { title: " QUIET hours", topic: :other })
    expect sam.send(Server.rules.add(shouted, "Hush.")) fails e
      and e.message.starts_with("There's already a rule called “Quiet hours”.")
    expect proposed_rule(sam, "quiet hours", "Hush.") fails e
      and e.message.contains("already a rule")

    dishes = Heading { title: "Dishes", topic: :kitchen }
    renaming =
      Server.rules.rename(sam.send(Server.rules.add(dishes, "Wash up.")), Edit.of(dishes, shouted))
    expect sam.send(renaming) fails e and e.kind is :invalid
    sam.send(Server.rules.retire(quiet))
    expect sam.send(renaming) == shouted
    expect sam.send(Server.rules.retire(quiet)) fails e
      and e.message == "This rule has been retired."
  })
}

test "a new name and topic show on earlier days too, and retiring doesn't" with scenarios {
  play(() => {
    sam = signed_in("steward")
    (quiet, parties) = (add_quiet_hours(sam), Heading { title: "Parties", topic: :guests })
    skip_days(1)
    _ = sam.send(Server.rules.rename(quiet, Edit.of(quiet_hours, parties)))
    sam.send(Server.rules.retire(quiet))
    expect sam.send(Server.book.story(quiet)).is_retired
    expect sam.send(Server.book.on_day(none)).entries.is_empty()
    expect sam.send(Server.book.on_day(march(1))).entries.map(it => it.heading) == [parties]
  })
}

test "a housemate can't add, rename or retire a rule" with scenarios {
  play(() => {
    (quiet, ann) = (add_quiet_hours(signed_in("steward")), moved_in("ann"))
    expect add_quiet_hours(ann) fails e and e.message == "Only the house's steward can do that."
    expect ann.send(Server.rules.rename(quiet, Edit.of(quiet_hours, quiet_hours))) fails e
      and e.kind is :forbidden
    expect ann.send(Server.rules.retire(quiet)) fails e and e.kind is :forbidden
  })
}

test "a rule's page has each stretch of its life, and all that was proposed"
    with scenarios, test_tabs {
  play(() => {
    tab = lived_in().ann.open_tab("/")
    tab.click("Quiet hours")
    expect tab.texts(css(".stretches strong"))
      == ["From Sat 20 Mar", "Sat 6 Mar to Fri 19 Mar", "Mon 1 Mar to Fri 5 Mar"]
    on_trial = "Keep it down after 10 pm, and use headphones for calls."
    expect tab.texts(css(".stretches .wording"))
      == ["Keep it down after 11 pm.", on_trial, "Keep it down after 11 pm."]
    expect tab.texts(css(".current .wording")) == [on_trial] and tab.count(css(".tried")) == 2
    expect tab.texts(css("aside .badge")) == ["Proposed", "On trial", "Made permanent"]
    expect not tab.is_visible("More for this rule")
  })
}

test "a rule's page has the wording that it was written in with, though a trial replaced it that day"
    with scenarios, test_tabs {
  play(() => {
    tab = lived_in().ann.open_tab("/")
    tab.click("Quiet hours")
    expect tab.texts(css(".written-in"))
      == ["Written in on Mon 1 Mar as “Keep it down after midnight.”"]
  })
}

test "the steward renames a rule and retires it, and it stays in yesterday's book"
    with scenarios, test_tabs {
  play(() => {
    tab = lived_in().sam.open_tab("/")
    tab.click("Fridge shelves")
    tab.click("More for this rule")
    tab.click("Rename…")
    tab.type("Name", "The fridge")
    tab.click("Save")
    tab.click("More for this rule")
    tab.click("Retire…")
    tab.click("Retire it")
    expect tab.texts(css(".current .wording")) == ["Not in the book."]
    tab.click("Rule book")
    expect tab.texts(css(".absent a")) == ["The fridge"]
    tab.click("Day before")
    expect tab.texts(css(".rule h3")).has("The fridge")
  })
}

test "the steward is told why a rule that's on trial can't be retired" with scenarios, test_tabs {
  play(() => {
    tab = lived_in().sam.open_tab("/")
    for step in ["Dishes", "More for this rule", "Retire…", "Retire it"] { tab.click(step) }
    expect tab.has_text(css("body"), "This rule has a trial today or later.")
  })
}

test "an extra space doesn't make a name a new one" with scenarios {
  play(() => {
    sam = signed_in("steward")
    _ = add_quiet_hours(sam)
    expect proposed_rule(sam, "Quiet  hours", "Party.") fails e
      and e.message.starts_with("There's already a rule called “Quiet hours”.")
  })
}

test "a blank braille pattern doesn't make a name a new one" with scenarios {
  play(() => {
    sam = signed_in("steward")
    _ = write_in(sam, "Dishes", "Within a day.")
    twin = Heading { title: "Dishes\u{2800}", topic: :kitchen }
    taken = "There's already a rule called “Dishes”."
    expect proposed_rule(sam, twin.title, "Never.") fails e and e.message.starts_with(taken)
    expect sam.send(Server.rules.add(twin, "Never.")) fails e and e.message.starts_with(taken)
  })
}

const gaps: [Str] = [" ", "  ", "\t", "\n", "\u{a0}", "\u{3000}", " \u{200b} ", "\u{2800}"]
const unseen: [Str] = ["", "\u{ad}", "\u{200b}", "\u{200d}", "\u{2060}", "\u{feff}", "\u{fff9}"]

// Types a name in some other way that reads the same.
fn disguised(name: Str, edit dice: random.Rng) -> Text {
  var typed = ""
  for letter in " {name} ".chars {
    typed.add(unseen[dice.below(unseen.size)])
    if letter == ' ' {
      typed.add(gaps[dice.below(gaps.size)])
    } else {
      forms = ["{letter}", unicode.upper("{letter}"), unicode.nfd("{letter}")]
      typed.add(forms[dice.below(forms.size)])
    }
  }

  typed
}

test "two names are the same just if they read the same" (seed: u32) {
  var dice = random.new(seed)
  titles: [Str] = ["A part", "Apart", "Café", "Cafe", "Bins", "Bins 2"]
  for held in titles {
    heading = Heading { title: disguised(held, edit dice), topic: :other }
    rule = Rule { heading, timeline: Timeline {} }
    for asked in titles {
      expect rule.holds_title(disguised(asked, edit dice)) == (asked == held)
    }
  }
}
