// The two houses that most scenes start from. In both, Sam is the steward.
import calls { Edit }
import test_tabs { BrowserTab }
import server/scenarios { TestClient }
import ../account
import ../news
import ../notes
import ../proposals
import ../trials
import ./accounts { moved_in, signed_in }
import ./actions { proposed, started, write_in }
import ./dates { jump_to, skip_days }

pub data Household { sam: TestClient, ann: TestClient, bo: TestClient }

fn household() -> Household {
  (sam, ann, bo) = (signed_in("steward"), moved_in("Ann"), moved_in("Bo"))
  _ = sam.send(Server.account.rename(Edit.of("Steward", "Sam")))
  Household { sam, ann, bo }
}

// ## One trial, just begun

// `trial` is the id of Ann's proposal.
pub data Kitchen { sam: TestClient, ann: TestClient, bo: TestClient, dishes: Text, trial: Text }

// Leaves the clock at 10:00 on March 1. Dishes tries "Before bed." from the 1st to the 7th.
pub fn dishes_on_trial() -> Kitchen {
  Household { sam, ann, bo } = household()
  jump_to(1, 10h)
  dishes = write_in(sam, "Dishes", "Within a day.")
  trial = started(sam, proposed(ann, dishes, "Before bed."), 1)
  Kitchen { sam, ann, bo, dishes, trial }
}

// The headlines that `dishes_on_trial` leaves in the news.
pub const first_three: List<Text> = [
  "1 Mar, Dishes: A trial began, planned to run until Sun 7 Mar: “Before bed.”",
  "1 Mar, Dishes: Ann proposed “Before bed.”",
  "1 Mar, Dishes: The rule was written in as “Within a day.”",
]

// Sam's, Ann's and Bo's.
pub fn Kitchen.unread(self) -> List<Int> {
  [@sam, @ann, @bo].map(reader => reader.send(Server.news.unread_count()))
}

// ## Some history, for the tests of the screens and for screenshots

// Leaves the clock at Wednesday, March 10.
//
//     Overnight guests   tried from the 1st to the 5th, and lapsed. Another is booked for the 15th
//                        to the 28th.
//     Quiet hours        tried from the 1st, and kept on the 5th. Another runs from the 6th to the
//                        19th, and a third is waiting.
//     Dishes             on trial from the 5th to the 11th.
//     Fridge shelves     one proposal, which was declined on the 5th.
pub fn lived_in() -> Household {
  Household { sam, ann, bo } = household()
  guests = write_in(
    sam,
    "Overnight guests",
    "Guests can stay two nights a week. Tell the group chat the day before.",
    :guests,
  )
  quiet = write_in(sam, "Quiet hours", "Keep it down after midnight.", :noise)
  dishes = write_in(sam, "Dishes", "Wash your dishes within a day.", :kitchen)
  fridge =
    write_in(sam, "Fridge shelves", "Everyone has one shelf, and the door is shared.", :kitchen)

  _ = started(sam, proposed(bo, guests, "Guests can stay four nights a week.", 5), 1)
  earlier = started(sam, proposed(ann, quiet, "Keep it down after 11 pm.", 7), 1)
  shared = proposed(bo, fridge, "Anything without a name on it is shared.", 14)

  skip_days(4)
  sam.send(Server.trials.decide(earlier, :kept, "Everyone slept better."))
  sam.send(Server.proposals.decline(shared, "Not after the cheesecake."))
  _ = started(
    sam,
    proposed(ann, quiet, "Keep it down after 10 pm, and use headphones for calls.", 14),
    6,
  )
  sink = started(
    sam,
    proposed(
      ann,
      dishes,
      "Wash your dishes before you go to bed. Pans may soak until morning.",
      7,
      "The sink is full every morning, and there's no room to fill the kettle.",
    ),
    5,
  )
  bo.send(Server.notes.add(sink, :not_working, "I get home at 1 am, and washing up wakes Sam."))
  ann.send(Server.notes.add(sink, :working, "I saw the bottom of the sink today."))

  skip_days(5)
  bo.send(
    Server.notes.add(sink, :mixed, "It's easier now that I eat at work, but weekends are hard.")
  )
  sam.send(Server.notes.add(sink, :working, "The fruit flies have gone."))
  _ = started(
    sam,
    proposed(
      bo,
      guests,
      "Guests can stay three nights a week. Tell the group chat the day before.",
      14,
    ),
    15,
  )
  _ = proposed(
    bo,
    quiet,
    "Keep it down after 11 pm, or 1 am on Fridays.",
    21,
    "We never get to finish a film.",
  )
  Household { sam, ann, bo }
}

pub fn open_dishes_trial(person: TestClient) -> BrowserTab {
  tab = person.open_tab("/?day=2027-03-10")
  tab.click("See the trial of Dishes")
  tab
}
