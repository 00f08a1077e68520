// What people have been told, in the news and by mail.
import server/scenarios { Checkpoint, TestClient, checkpoint, wait }
import ../../share/days
import ../news { News }
import ./dates { jump_to }

// These are newest first.
pub fn headlines(reader: TestClient) -> List<Text> {
  News { today, items: shown } = reader.send(Server.news.latest())
  shown.map(it => "{days.short_name(it.day)}, {it.title}: {it.event.tell(it.title, today)}")
}

pub fn shown_ids(reader: TestClient) -> List<Text> {
  reader.send(Server.news.latest()).items.map(item => item.id)
}

// ## Mail

// `name` is the part of the address before the @.
pub data Received { name: Text, subject: Text, text: Text }

// These are in the order of their names, which puts Sam, as "steward", after Ann and Bo.
pub fn received(since: Checkpoint) -> List<Received> {
  mails = since.outgoing_calls("MAIL").map(call => Received {
    name: (call.text.strip_prefix("MAIL ") else panic("it's a mail")).cut('@').0,
    subject: call.header("subject"),
    text: call.body.replace("\r\n", "\n"),
  })

  mails.sorted_by(it => it.name)
}

// Goes on to this day of March, and returns what's mailed in the minute after 08:00 UTC, or after
// another hour. Nothing may be mailed before then.
pub fn morning(day: Int, hour: Int = 8) -> List<Received> {
  since = checkpoint()
  wait(20s)
  jump_to(day, 1h * hour - 30s)
  wait(25s)
  expect received(since).is_empty()
  wait(1m)
  received(since)
}

const news_subject = "News from your house's rule book"
const warning_subject = "A trial is about to lapse"

// Who got a mail, with how many warnings and items.
pub fn outline(mails: [Received]) -> List<(Text, Int, Int)> {
  mails.map(it => {
    warnings = it.text.lines().count(line => line.starts_with("About to lapse: "))
    links = it.text.lines().count(line => line.contains("/trials/") or line.contains("/rules/"))
    expect it.subject == (if warnings > 0 { warning_subject } else { news_subject })
    (it.name, warnings, links - warnings)
  })
}
