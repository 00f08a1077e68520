// The ways in which a timeline may change. `State.rules` holds every mutation to these. They don't
// call the code that makes the changes, so they can't share its mistakes.
import time { Date }
import ./timeline { Timeline }
import ./trial { Trial }

// Every trial is still there, with the wording and the first day that it was started with. Its last
// day is the same too, unless it has been given more days.
pub fn keeps_trials(was: Timeline, now: Timeline) -> Bool {
  was.trials.size <= now.trials.size and every i in 0..was.trials.size {
    now.trials[i].id == was.trials[i].id
      and now.trials[i].wording == was.trials[i].wording
      and now.trials[i].first_day == was.trials[i].first_day
      and (has_same_plan(was.trials[i], now.trials[i]) or is_extended(was.trials[i], now.trials[i]))
  }
}

fn has_same_plan(was: Trial, now: Trial) -> Bool {
  now.planned_last_day == was.planned_last_day and now.extensions == was.extensions
}

// Its last day is later, and its record has just that added.
fn is_extended(was: Trial, now: Trial) -> Bool {
  count = was.extensions.size
  now.extensions.size == count + 1
    and now.extensions[..count] == was.extensions
    and now.extensions[count].old_last_day == was.planned_last_day
    and now.extensions[count].new_last_day == now.planned_last_day
    and was.planned_last_day < now.planned_last_day
}

// No trial has been given more days.
pub spec fn keeps_plans(was: Timeline, now: Timeline) -> Bool {
  was.trials.size <= now.trials.size
    and every i in 0..was.trials.size { has_same_plan(was.trials[i], now.trials[i]) }
}

// Any more days are given today, by this steward, to a trial that's running and has no decision.
// The limit is written out, so that a slip in `max_length` can't move it.
pub fn extends_fairly(was: Timeline, now: Timeline, today: Date, steward_id: Str) -> Bool {
  every i in 0..min(was.trials.size, now.trials.size) {
    has_same_plan(was.trials[i], now.trials[i])
      or (was.trials[i].decision is none
        and was.trials[i].first_day <= today <= was.trials[i].planned_last_day
        and time.days_between(now.trials[i].first_day, now.trials[i].planned_last_day) < 90
        and now.trials[i].extensions.last()?.day == today
        and now.trials[i].extensions.last()?.steward_id == steward_id)
  }
}

// Nothing that was settled is undone, and nothing new is dated before today.
pub fn only_goes_forward(was: Timeline, now: Timeline, today: Date) -> Bool {
  (now.original == was.original or (is_vacant(was, today) and now.original?.since == today))
    and (now.retired_on == was.retired_on or (was.retired_on is none and now.retired_on == today))
    and every i in 0..now.trials.size {
      if i < was.trials.size {
        (now.trials[i].decision == was.trials[i].decision
            or (was.trials[i].decision is none and now.trials[i].decision?.day == today))
          and (now.trials[i].planned_last_day == was.trials[i].planned_last_day
            or today <= was.trials[i].planned_last_day)
      } else {
        today <= now.trials[i].first_day and now.trials[i].decision is none
      }
    }
}

// The rule has no wording from today on, so writing it in replaces none.
fn is_vacant(timeline: Timeline, today: Date) -> Bool {
  timeline.original is none and timeline.retired_on is none and timeline.trials.all(trial => {
    trial.decision?.verdict == :called_off or (not trial.is_kept() and trial.last_day() < today)
  })
}

// Each new decision is in this steward's name.
pub fn is_decided_by(was: Timeline, now: Timeline, steward_id: Str) -> Bool {
  every i in 0..min(was.trials.size, now.trials.size) {
    now.trials[i].decision == was.trials[i].decision
      or now.trials[i].decision?.steward_id == steward_id
  }
}

// What a rule has to be like when it's first saved.
pub fn is_fresh(timeline: Timeline, today: Date) -> Bool {
  timeline.trials.is_empty() and (timeline.original?.since else today) == today
}
