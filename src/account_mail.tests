import server/scenarios { anonymous, checkpoint, start, wait }
import ./account
import ./helpers/houses { dishes_on_trial }
import ./helpers/inboxes { received }
import ./main { play }
import ./people
import ./reset

test "each mail about an account has its subject, and is refused if there's no sender"
    with scenarios {
  play(() => {
    (sam, since) = (dishes_on_trial().sam, checkpoint())
    requests = [
      anonymous().new_call(Server.account.join("Cy", "cy@example.com", "a-password", none)),
      sam.new_call(Server.people.invite("Uma", "uma@example.com")),
      anonymous().new_call(Server.reset.send_link("bo@example.com")),
    ]
    if each(true, false) {
      for request in requests { expect request.send().status() == 200 }
      wait(1m)
      expect received(since).map(it => "{it.name}: {it.subject}") == [
        "bo: Reset your password",
        "cy: Your code to join",
        "uma: You're invited to your house's rule book",
      ]
    } else {
      start(["MAIL_FROM="])
      for request in requests {
        expect request.send().text_at("message") == "This site can't send email yet."
      }
    }
  })
}
