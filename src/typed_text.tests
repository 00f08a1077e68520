import test_tabs { css }
import server/scenarios
import ./helpers/accounts { signed_in }
import ./helpers/actions { add_quiet_hours, proposed, proposed_rule, started }
import ./helpers/houses { dishes_on_trial, lived_in, open_dishes_trial }
import ./main { play }
import ./people
import ./proposals { Offer }
import ./rows { Terms }

test "each form says that a zero-width space is blank, as it does of a space"
    with scenarios, test_tabs {
  play(() => {
    sam = lived_in().sam
    _ = proposed_rule(sam, "Shoes", "Shoes off.")
    (tab, blank) = (sam.open_tab("/"), each(" ", "\u{200b}", " \u{200b} ", "\u{2800}"))
    for form in forms {
      tab.visit(form.address)
      for step in form.steps { tab.click(step) }
      for (label, _) in form.fields { tab.type(label, "Pets") }
      for (label, message) in form.fields {
        tab.type(label, blank)
        tab.click(form.button)
        expect tab.texts(css(".field-error, .form-error")) == [message]

        // A server's message can't name a field that's a whole draft, so it ends that form.
        if label != "Your name" { expect tab.attribute(label, "aria-invalid") == "true" }
        tab.type(label, "Pets")
      }
    }
  })
}

// Each field has its label, and the message for a blank.
data Form { address: Text, steps: List<Text> = [], fields: List<(Text, Text)>, button: Text }

const no_name = "Enter a name of up to 100 characters."
const no_house_name = "Name the house, in up to 30 characters."
const no_title = "Name the rule, in up to 60 characters."
const no_wording = "Word the rule in up to 600 characters."
const no_note = "Write a note of up to 1,000 characters."

const forms: List<Form> = [
  Form { address: "/account", fields: [("Your name", no_name)], button: "Change name" },
  Form { address: "/house", fields: [("House name", no_house_name)], button: "Save" },
  Form {
    address: "/",
    steps: ["Propose a change to Dishes"],
    fields: [("Wording to try", no_wording)],
    button: "Propose it",
  },
  Form {
    address: "/",
    steps: ["Shoes: Shoes off.", "Edit"],
    fields: [("Wording to try", no_wording)],
    button: "Save",
  },
  Form {
    address: "/rules/new",
    fields: [("Name", no_title), ("Wording", no_wording)],
    button: "Add to the book",
  },
  Form {
    address: "/rules/propose",
    fields: [("Name", no_title), ("Wording to try", no_wording)],
    button: "Propose it",
  },
  Form {
    address: "/",
    steps: ["Dishes", "More for this rule", "Rename…"],
    fields: [("Name", no_title)],
    button: "Save",
  },
  Form {
    address: "/",
    steps: ["See the trial of Dishes", "Mixed"],
    fields: [("Your note", no_note)],
    button: "Leave a note",
  },
]

test "an emoji with a joiner inside it is a note, and is saved as typed" with scenarios, test_tabs {
  play(() => {
    (tab, cook) = (open_dishes_trial(lived_in().ann), "👩\u{200d}🍳")
    tab.type("Your note", cook)
    for step in ["Mixed", "Leave a note"] { tab.click(step) }
    expect tab.texts(css(".notes .typed"))[0] == cook
  })
}

test "a reason that nobody can see is shown as no reason" with scenarios, test_tabs {
  play(() => {
    blank = each("\u{200b}", "\u{2800}")
    (sam, terms) = (signed_in("steward"), Terms { wording: "Hush.", reason: blank })
    id = sam.send(Server.proposals.propose(add_quiet_hours(sam), terms))
    sam.send(Server.proposals.decline(calls.Seen.of(Offer { id, terms }), blank))
    tab = sam.open_tab("/trials/{id}")
    expect tab.is_visible("Steward decided this.") and not tab.is_visible("Steward's reason")
    tab.visit("/history")
    expect tab.texts(css(".tried")) == ["Hush."]
  })
}

// Every call that takes text which can't be blank. Each has the text in place of $.
const requests: [(Str, Str)] = [
  ("account/join", `{"name":"$","email":"cy@example.com","password":"a-password"}`),
  ("account/rename", `{"name":{"was":"Steward","now":"$"}}`),
  ("people/invite", `{"name":"$","email":"cy@example.com"}`),
  (
    "house/set_up",
    `{"change":{"was":{"name":"Our house","time_zone":"UTC"},"now":{"name":"$","time_zone":"UTC"}}}`,
  ),
  ("rules/add", `{"heading":{"title":"$","topic":"other"},"wording":"x"}`),
  ("rules/add", `{"heading":{"title":"x","topic":"other"},"wording":"$"}`),
  (
    "rules/rename",
    `{"id":"RULE","change":{"was":{"title":"Quiet hours","topic":"noise"},"now":{"title":"$","topic":"noise"}}}`,
  ),
  ("proposals/propose", `{"rule_id":"RULE","terms":{"wording":"$"}}`),
  ("proposals/propose_rule", `{"heading":{"title":"$","topic":"other"},"terms":{"wording":"x"}}`),
  ("proposals/propose_rule", `{"heading":{"title":"x","topic":"other"},"terms":{"wording":"$"}}`),
  (
    "proposals/reword",
    `{"id":"WAITING","change":{"was":{"wording":"Hum."},"now":{"wording":"$"}}}`,
  ),
  ("notes/add", `{"trial_id":"TRIAL","mood":"mixed","text":"$"}`),
]

test "each call refuses invisible text with its message for a space" with scenarios {
  play(() => {
    sam = signed_in("steward")
    rule_id = add_quiet_hours(sam)
    trial_id = started(sam, proposed(sam, rule_id, "Hush."), 1)
    waiting_id = proposed(sam, rule_id, "Hum.", length: 14).value.id
    for (name, pattern) in requests {
      body =
        pattern.replace("RULE", rule_id).replace("TRIAL", trial_id).replace("WAITING", waiting_id)
      for_space = sam.post("/_calls/{name}", body.replace("$", " ")).text_at("message")
      expect for_space.ends_with(" characters.")
      for blank in [
        "\u{200b}",
        " \u{200b} ",
        "\u{ad}\u{3000}\u{2060}\u{3164}\u{fe0f}",
        "\u{2800}",
      ] {
        reply = sam.post("/_calls/{name}", body.replace("$", blank))
        expect (reply.status(), reply.text_at("message")) == (400, for_space)
      }
    }
  })
}

// ## Names that are written backward

const hidden = "Remove the hidden characters from this name."

test "each call refuses a name with a direction control, and takes other text that has one"
    with scenarios {
  play(() => {
    sam = signed_in("steward")
    rule_id = add_quiet_hours(sam)
    trial_id = started(sam, proposed(sam, rule_id, "Hush."), 1)
    waiting_id = proposed(sam, rule_id, "Hum.", length: 14).value.id
    (name, pattern) = requests[each(0..requests.size)]
    body =
      pattern.replace("RULE", rule_id).replace("TRIAL", trial_id).replace("WAITING", waiting_id)
    for_space = sam.post("/_calls/{name}", body.replace("$", " ")).text_at("message")
    expect sam.post("/_calls/{name}", body.replace("$", "\u{202e}")).text_at("message") == for_space
    if for_space == no_name or for_space == no_title {
      for control in "\u{202a}\u{202b}\u{202c}\u{202d}\u{202e}\u{2066}\u{2067}\u{2068}\u{2069}".chars {
        for text in ["{control}nnA", "sehsiD{control}"] {
          reply = sam.post("/_calls/{name}", body.replace("$", text))
          expect (reply.status(), reply.text_at("message")) == (400, hidden)
        }
      }
    } else {
      expect sam.post("/_calls/{name}", body.replace("$", "\u{202e}nnA")).status() == 200
    }
  })
}

test "each form for a person's or a rule's name says to remove the hidden characters"
    with scenarios, test_tabs {
  play(() => {
    tab = lived_in().sam.open_tab("/")
    for form in forms {
      (label, _) = form.fields.first_where(it => it.1 == no_name or it.1 == no_title) else continue
      tab.visit(form.address)
      for step in form.steps { tab.click(step) }
      for (other, _) in form.fields { tab.type(other, "Pets") }
      tab.type(label, "\u{202e}sehsiD")
      tab.click(form.button)
      expect tab.texts(css(".field-error, .form-error")) == [hidden]
    }
  })
}

// ## Two faults at once

test "a new rule's form gives just one of its faults" with scenarios, test_tabs {
  play(() => {
    (address, wording_label, button, for_taken_name) = each(
      ("/rules/new", "Wording", "Add to the book", no_wording),
      (
        "/rules/propose",
        "Wording to try",
        "Propose it",
        "There's already a rule called “Dishes”. Propose new wording for it, or choose another name.",
      ),
    )
    tab = dishes_on_trial().sam.open_tab(address)
    tab.type(wording_label, "\u{200b}")
    for (name, message) in [
      ("\u{200b}", no_title),
      ("\u{202e}sehsiD", hidden),
      ("dishes", for_taken_name),
    ] {
      tab.type("Name", name)
      tab.click(button)
      expect tab.texts(css(".field-error, .form-error")) == [message]
    }
  })
}

test "an invitation is refused for a blank name, then its address, then a direction control"
    with scenarios {
  play(() => {
    (sam, address) = (dishes_on_trial().sam, each("nowhere", "ann@example.com"))
    for_address = sam.post_call(Server.people.invite("Uma", address)).text_at("message")
    expect sam.send(Server.people.invite("\u{200b}", address)) fails e and e.message == no_name
    expect sam.send(Server.people.invite("\u{202e}amU", address)) fails e
      and e.message == for_address
  })
}
