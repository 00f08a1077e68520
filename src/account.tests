import test_tabs { open_tab }
import server/scenarios { anonymous, checkpoint }
import ./helpers/accounts { mailed_code, moved_in, sign_in_by_form, signed_in }
import ./main { play }
import ./people

test "signing in takes the right password, which its owner can change" with scenarios, test_tabs {
  play(() => {
    (_, tab) = (moved_in("ann"), open_tab("/"))
    sign_in_by_form(tab, "ann", "a-wrong-one")
    expect tab.is_visible("Those details don't match an account.")
    sign_in_by_form(tab, "ann", "a-password")
    tab.visit("/account")
    tab.type("Current password", "a-password")
    tab.type("New password", "another-password")
    tab.click("Change password")
    expect tab.is_visible("Your password has been changed.")
  })
}

test "a housemate changes the name that the others see" with scenarios, test_tabs {
  play(() => {
    tab = moved_in("ann").open_tab("/account")
    tab.type("Your name", "Annie")
    tab.click("Change name")
    expect signed_in("steward").send(Server.people.list()).map(it => it.name).has("Annie")
  })
}

test "the morning mail starts on, and each person turns their own off and on"
    with scenarios, test_tabs {
  play(() => {
    (ann, bo) = (moved_in("ann"), moved_in("bo"))
    tab = ann.open_tab("/account")
    expect tab.is_checked("Morning mail")
    for is_on in [false, true] {
      tab.click("Morning mail")
      tab.reload()
      expect tab.is_checked("Morning mail") == is_on
      expect bo.send(Server.account.me()).has_mail_on
    }
  })
}

test "nobody joins without the code that was mailed to their address" with scenarios {
  play(() => {
    since = checkpoint()
    anonymous().send(Server.account.join("ann", "ann@example.com", "a-password", none))
    joining = Server.account.join("bo", "bo@example.com", "a-password", mailed_code("ann", since))
    expect anonymous().post_call(joining).contains("That code is wrong")
    expect anonymous().send(Server.account.sign_in("bo@example.com", "a-password")) fails _
  })
}
