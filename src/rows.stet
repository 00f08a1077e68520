// The rows that the server saves. state.stet has their tables.
import time { Date }
import tzdata
import ../share/topics { Topic }
import ../share/words { HouseName, Title }
import ./timeline { Timeline }

pub data House { name: HouseName = "Our house", time_zone: Text = "UTC" }

// Everyone goes by the date at the house, wherever they are.
pub fn House.date_at(self, moment: Moment) -> Date {
  zone = tzdata.load(@time_zone) else panic("a time zone is tested before it's saved")
  zone.to_local(moment).date
}

pub data Heading { title: Title, topic: Topic }
pub data Rule { heading: Heading, timeline: Timeline }
