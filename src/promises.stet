// What the housemates are promised about a rule's wording. Nothing here runs: `stet prove` shows
// each claim for every timeline and every day.
import time { Date }
import ./changes
import ./timeline { Timeline }

pub proof fn no_day_has_two_trials(timeline: Timeline, i: Size, j: Size, day: Date) {
  require i < j < timeline.trials.size
  claim not (timeline.trials[i].covers(day) and timeline.trials[j].covers(day))
}

pub proof fn a_trial_applies_on_its_days(timeline: Timeline, i: Size, day: Date) {
  require i < timeline.trials.size and timeline.trials[i].covers(day)
  claim timeline.wording_on(day) == timeline.trials[i].wording
}

// If trial `i` is all that happens between two days, and it isn't kept, they have the same wording.
pub proof fn the_previous_wording_returns(timeline: Timeline, i: Size, earlier: Date, later: Date) {
  require i < timeline.trials.size and not timeline.trials[i].is_kept()
  require earlier < timeline.trials[i].first_day <= timeline.trials[i].last_day() < later
  require every j in 0..timeline.trials.size {
    j == i or timeline.trials[j].last_day() < earlier or later < timeline.trials[j].first_day
  }

  require (timeline.original?.since else earlier) <= earlier and not timeline.is_retired_by(later)
  claim timeline.wording_on(later) == timeline.wording_on(earlier)
}

// However many trials there have been, the original applies between them until one is kept.
pub proof fn the_original_stands_until_a_trial_is_kept(timeline: Timeline, day: Date) {
  require every trial in timeline.trials {
    day < trial.first_day or (trial.last_day() < day and trial.decision?.verdict != :kept)
  }

  require (timeline.original?.since else day) <= day and not timeline.is_retired_by(day)
  claim timeline.wording_on(day) == timeline.original?.wording
}

// A kept wording takes the original's place: it applies between later trials until one is kept.
pub proof fn a_kept_wording_stands(timeline: Timeline, i: Size, day: Date) {
  require i < timeline.trials.size and timeline.trials[i].decision?.verdict == :kept
  require timeline.trials[i].first_day <= day and not timeline.is_retired_by(day)
  require every later in timeline.trials {
    if timeline.trials[i].first_day < later.first_day <= day {
      later.last_day() < day and later.decision?.verdict != :kept
    }
  }

  claim timeline.wording_on(day) == timeline.trials[i].wording
}

// ## Harms

// Nobody is held to an experiment that has run out. This reads the saved fields, and no helper.
pub proof fn nothing_unconfirmed_outstays_its_days(timeline: Timeline, day: Date) {
  claim if timeline.wording_on(day) is some(wording) and timeline.original?.wording != wording {
    any trial in timeline.trials {
      trial.wording == wording and trial.first_day <= day and match trial.decision {
        none => day <= trial.planned_last_day
        some(decision) => decision.verdict == :kept or day <= decision.day <= trial.planned_last_day
      }
    }
  }
}

// Nobody who kept to yesterday's rules turns out to have broken them.
pub proof fn the_past_is_never_rewritten(was: Timeline, now: Timeline, today: Date, day: Date) {
  require changes.keeps_trials(was, now) and changes.only_goes_forward(was, now, today)
  require day < today
  claim now.wording_on(day) == was.wording_on(day)
}

pub proof fn a_new_rule_has_no_past(timeline: Timeline, today: Date, day: Date) {
  require changes.is_fresh(timeline, today) and day < today
  claim timeline.wording_on(day) is none
}
