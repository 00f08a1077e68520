// The people in a scene. Ann's address is ann@example.com, and everyone's password is "a-password".
import test_tabs { BrowserTab }
import server/scenarios {
  Checkpoint, TestClient, anonymous, as_user, becomes_true, checkpoint, last_as_reply,
}
import ../account
import ../people
import ../reset
import ../roles { Role }

fn address_of(name: Str) -> Text { "{name.lower_ascii()}@example.com" }

// The settings in `play` add a steward, who is `signed_in("steward")`.
pub fn signed_in(name: Str) -> TestClient {
  signing_in = Server.account.sign_in("{name}@example.com", "a-password")
  as_user(name).with_login(anonymous().post_call(signing_in))
}

// Returns a newcomer, who hasn't been let in.
pub fn joined(name: Str, address: Text? = none) -> TestClient {
  (email, since) = (address else address_of(name), checkpoint())
  anonymous().send(Server.account.join(name, email, "a-password", none))
  joining = Server.account.join(name, email, "a-password", code_mailed_to(email, since))
  as_user(address else name).with_login(anonymous().post_call(joining))
}

// Returns someone whom the steward has invited, and their account's id.
pub fn invited(name: Str, role: Role = :housemate) -> (TestClient, Text) {
  (steward, since) = (signed_in("steward"), checkpoint())
  steward.send(Server.people.invite(name, address_of(name)))
  anonymous().send(Server.reset.set_password(mailed_code(name, since), "a-password"))
  id = id_of(steward, name)
  if role != :housemate { steward.send(Server.people.set_role(id, role)) }
  (signed_in(name), id)
}

pub fn moved_in(name: Str) -> TestClient { invited(name).0 }

pub fn id_of(steward: TestClient, name: Str) -> Text {
  everyone = steward.send(Server.people.list())
  copy (everyone.first_where(it => it.name == name) else panic("not listed")).id
}

// Returns the code in the newest mail to them, which starts with that or with a link that ends in
// it.
pub fn mailed_code(name: Str, since: Checkpoint) -> Text { code_mailed_to(address_of(name), since) }

fn code_mailed_to(email: Str, since: Checkpoint) -> Text {
  to_them: Text = "MAIL {email}"
  expect becomes_true(20s, () => not since.outgoing_calls(to_them).is_empty())
  line = copy last_as_reply(since.outgoing_calls(to_them)).body.lines()[0]
  Text(line.cut('#').1 else line)
}

// ## Through the page

pub fn join_by_form(tab: BrowserTab, name: Str) {
  tab.click("Create an account")
  tab.type("Email", "{name}@example.com")
  tab.type("Name", name)
  tab.type("Password", "a-password")
  since = checkpoint()
  tab.click("Join")
  tab.type("Code", mailed_code(name, since))
  tab.click("Join")
}

pub fn sign_in_by_form(tab: BrowserTab, name: Str, password: Str) {
  tab.type("Email", "{name}@example.com")
  tab.type("Password", password)
  tab.click("Sign in")
}
