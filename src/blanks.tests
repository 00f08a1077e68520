import test_tabs { css }
import server/scenarios
import ./account { signed_in }
import ./household { lived_in }
import ./main { play }
import ./notes { open_dishes_trial }

test "each form says that a zero-width space is blank, as it does of a space"
    with scenarios, test_tabs {
  play(() => {
    (tab, blank) = (lived_in().sam.open_tab("/"), each(" ", "\u{200b}", " \u{200b} "))
    for form in forms {
      tab.visit(form.address)
      for step in form.steps { tab.click(step) }
      for (label, _) in form.fields { tab.type(label, "Pets") }
      for (label, message) in form.fields {
        tab.type(label, blank)
        tab.click(form.button)
        expect tab.texts(css(".field-error")) == [message]
        expect tab.attribute(label, "aria-invalid") == "true"
        tab.type(label, "Pets")
      }
    }
  })
}

// Each field has its label, and the message for a blank.
data Form { address: Text, steps: List<Text> = [], fields: List<(Text, Text)>, button: Text }

const no_name = "Enter a name of up to 100 characters."
const no_house_name = "Name the house, in up to 30 characters."
const no_title = "Name the rule, in up to 60 characters."
const no_wording = "Word the rule in up to 600 characters."
const no_note = "Write a note of up to 1,000 characters."

const forms: List<Form> = [
  Form { address: "/account", fields: [("Your name", no_name)], button: "Change name" },
  Form { address: "/house", fields: [("House name", no_house_name)], button: "Save" },
  Form {
    address: "/rules/new",
    fields: [("Name", no_title), ("Wording", no_wording)],
    button: "Add to the book",
  },
  Form {
    address: "/rules/propose",
    fields: [("Name", no_title), ("Wording to try", no_wording)],
    button: "Propose it",
  },
  Form {
    address: "/",
    steps: ["Dishes", "More for this rule", "Rename…"],
    fields: [("Name", no_title)],
    button: "Save",
  },
  Form {
    address: "/",
    steps: ["See the trial of Dishes", "Mixed"],
    fields: [("Your note", no_note)],
    button: "Leave a note",
  },
]

test "an emoji with a joiner inside it is a note, and is saved as typed" with scenarios, test_tabs {
  play(() => {
    (tab, cook) = (open_dishes_trial(lived_in().ann), "👩\u{200d}🍳")
    tab.type("Your note", cook)
    for step in ["Mixed", "Leave a note"] { tab.click(step) }
    expect tab.texts(css(".notes .typed"))[0] == cook
  })
}
