// The house's name and time zone.
import calls { Edit }
import time { Date }
import tzdata
import server/backend { Now, User }
import ../share/words { HouseName }
import ./access
import ./rows { House }
import ./state { State }
import ./typed_text

// The time zone is none while its field is blank.
pub data Details { name: HouseName, time_zone: Text? }

fn Details.new(house: House) -> Details { Details { name: house.name, time_zone: house.time_zone } }

export query details(user: User, db: State) -> Details {
  Details(access.house(db, access.housemate(user)))
}

export query today(user: User, db: State, now: Now) -> Date {
  access.house(db, access.housemate(user)).date_at(now)
}

export query time_zones(user: User) -> List<Text> {
  _ = access.steward(user)
  tzdata.names().filter(name => name == "UTC" or (name.has('/') and not name.starts_with("Etc/")))
}

export mutation set_up(user: User, edit db: State, now: Now, change: Edit<Details>) -> Details {
  me = access.steward(user)
  chosen = change.over(Details(access.house(db, me)))
  typed_text.check_house_name(chosen.name, "change.name")
  house = House { name: chosen.name, time_zone: chosen.time_zone else "" }
  if tzdata.load(house.time_zone) is none {
    fail calls.invalid("Choose a time zone from the list.")
  }

  (here, there) = (db.today(now), house.date_at(now))
  if db.book.size() > 0 and there < here {
    fail calls.invalid(
      "It's still yesterday there, and the book can't go back a day. Try again after midnight there."
    )
  }

  rules = access.rules(db, me)
  lapsing = rules.first_where(((_, rule)) => {
    rule.timeline.trials.any(it => it.decision is none and here <= it.planned_last_day < there)
  })

  if lapsing is some((_, rule)) {
    fail calls.invalid(
      "That would make the trial of “{rule.heading.title}” lapse. Decide it first, or change the time zone later."
    )
  }

  db.house = house
  chosen
}
