// Divides a rule's life into stretches of days that have the same wording.
import time { Date }
import ../share/days
import ./timeline { Timeline }

// The last stretch has no last day, and one in which there's no such rule has no wording.
pub data Stretch { first_day: Date, last_day: Date?, wording: Text?, is_trial: Bool }

pub fn of(timeline: Timeline) -> List<Stretch> {
  starts = turning_points(timeline)
  var stretches = List<Stretch>()
  for position, first_day in starts {
    stretches.push(Stretch {
      first_day,
      last_day: starts.get(position + 1).map(next => days.plus(next, -1)),
      wording: timeline.wording_on(first_day),
      is_trial: timeline.trial_on(first_day) is not none,
    })
  }

  stretches
}

fn turning_points(timeline: Timeline) -> List<Date> {
  var points = List<Date>()
  if timeline.original is some(original) { points.push(original.since) }
  if timeline.retired_on is some(day) { points.push(day) }
  for trial in timeline.trials {
    if trial.covers(trial.first_day) {
      points.extend([trial.first_day, days.plus(trial.last_day(), 1)])
    }
  }

  points.sort()
  points.dedup()
  points
}
