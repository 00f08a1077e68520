import test_tabs { open_tab }
import server/scenarios
import ./account { sign_in_by_form }
import ./main { play }

test "a new house has an empty book, and signing out hides it" with scenarios, test_tabs {
  play(() => {
    tab = open_tab("/")
    sign_in_by_form(tab, "steward", "a-password")
    expect tab.is_visible("The book is empty")
    tab.click("Account")
    tab.click("Sign out")
    expect tab.is_visible("Sign in") and not tab.is_visible("The book is empty")
  })
}
