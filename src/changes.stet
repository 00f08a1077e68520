// The ways in which a timeline may change. `State.rules` holds every mutation to these. They don't
// call the code that makes the changes, so they can't share its mistakes.
import time { Date }
import ./timeline { Timeline }

// Every trial is still there, with the wording and the dates that it was started with.
pub fn keeps_trials(was: Timeline, now: Timeline) -> Bool {
  was.trials.size <= now.trials.size and every i in 0..was.trials.size {
    now.trials[i].id == was.trials[i].id
      and now.trials[i].wording == was.trials[i].wording
      and now.trials[i].first_day == was.trials[i].first_day
      and now.trials[i].planned_last_day == was.trials[i].planned_last_day
  }
}

// Nothing that was settled is undone, and nothing new is dated before today.
pub fn only_goes_forward(was: Timeline, now: Timeline, today: Date) -> Bool {
  (now.original == was.original or (is_vacant(was, today) and now.original?.since == today))
    and (now.retired_on == was.retired_on or (was.retired_on is none and now.retired_on == today))
    and every i in 0..now.trials.size {
      if i < was.trials.size {
        now.trials[i].decision == was.trials[i].decision
          or (was.trials[i].decision is none and now.trials[i].decision?.day == today)
      } else {
        today <= now.trials[i].first_day and now.trials[i].decision is none
      }
    }
}

// The rule has no wording from today on, so writing it in replaces none.
fn is_vacant(timeline: Timeline, today: Date) -> Bool {
  timeline.original is none and timeline.retired_on is none and timeline.trials.all(trial => {
    trial.decision?.verdict == :called_off or (not trial.is_kept() and trial.last_day() < today)
  })
}

// Each new decision is in this steward's name.
pub fn is_decided_by(was: Timeline, now: Timeline, steward_id: Str) -> Bool {
  every i in 0..min(was.trials.size, now.trials.size) {
    now.trials[i].decision == was.trials[i].decision
      or now.trials[i].decision?.steward_id == steward_id
  }
}

// What a rule has to be like when it's first saved.
pub fn is_fresh(timeline: Timeline, today: Date) -> Bool {
  timeline.trials.is_empty() and (timeline.original?.since else today) == today
}
