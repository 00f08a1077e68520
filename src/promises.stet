// What the housemates are promised about a rule's wording. Nothing here runs: `stet prove` shows
// each claim for every timeline and every day.
import time { Date }
import ./changes
import ./timeline { Timeline }
import ./trial { Trial }

pub proof fn no_day_has_two_trials(timeline: Timeline, i: Size, j: Size, day: Date) {
  require i < j < timeline.trials.size
  claim not (timeline.trials[i].covers(day) and timeline.trials[j].covers(day))
}

pub proof fn a_trial_applies_on_its_days(timeline: Timeline, i: Size, day: Date) {
  require i < timeline.trials.size and timeline.trials[i].covers(day)
  claim timeline.wording_on(day) == timeline.trials[i].wording
}

// If trial `i` is all that happens between two days, and it isn't kept, they have the same wording.
pub proof fn the_previous_wording_returns(timeline: Timeline, i: Size, earlier: Date, later: Date) {
  require i < timeline.trials.size and not timeline.trials[i].is_kept()
  require earlier < timeline.trials[i].first_day <= timeline.trials[i].last_day() < later
  require every j in 0..timeline.trials.size {
    j == i or timeline.trials[j].last_day() < earlier or later < timeline.trials[j].first_day
  }

  require not is_written_in_between(timeline, earlier, later) and not timeline.is_retired_by(later)
  claim timeline.wording_on(later) == timeline.wording_on(earlier)
}

spec fn is_written_in_between(timeline: Timeline, earlier: Date, later: Date) -> Bool {
  timeline.original is some(original) and earlier < original.since <= later
}

// However many trials there have been, the original applies between them until one is kept.
pub proof fn the_original_stands_until_a_trial_is_kept(timeline: Timeline, day: Date) {
  require every trial in timeline.trials {
    day < trial.first_day or (trial.last_day() < day and trial.decision?.verdict != :kept)
  }

  require (timeline.original?.since else day) <= day and not timeline.is_retired_by(day)
  claim timeline.wording_on(day) == timeline.original?.wording
}

// A kept wording takes the original's place: it applies between later trials until one is kept.
pub proof fn a_kept_wording_stands(timeline: Timeline, i: Size, day: Date) {
  require i < timeline.trials.size and timeline.trials[i].decision?.verdict == :kept
  require timeline.trials[i].first_day <= day and not timeline.is_retired_by(day)
  require every later in timeline.trials {
    if timeline.trials[i].first_day < later.first_day <= day {
      later.last_day() < day and later.decision?.verdict != :kept
    }
  }

  claim timeline.wording_on(day) == timeline.trials[i].wording
}

// ## "In place of"

// On a day with no trial, a proposal is measured against what the book says.
pub proof fn the_standing_wording_applies_between_trials(timeline: Timeline, day: Date, id: Str) {
  require every trial in timeline.trials { not trial.covers(day) and trial.id != id }
  require not timeline.is_retired_by(day)
  claim timeline.standing_wording(day, without_id: id) == timeline.wording_on(day)
}

pub proof fn a_trial_replaces_one_wording(timeline: Timeline, trial: Trial, a: Date, b: Date) {
  require timeline.trials.has(trial) and trial.covers(a) and trial.covers(b)
  require not is_written_in_between(timeline, trial.first_day, trial.last_day())
  claim timeline.standing_wording(a, trial.id) == timeline.standing_wording(b, trial.id)
}

// What a trial is said to replace, on any of its days, comes back if nothing is made permanent.
pub proof fn what_was_replaced_returns(timeline: Timeline, i: Size, day: Date, later: Date) {
  require i < timeline.trials.size and timeline.trials[i].covers(day) and day < later
  require every other in timeline.trials {
    not other.covers(later)
      and if other.is_kept() {
        other.id != timeline.trials[i].id and (other.last_day() < day or later < other.first_day)
      }
  }

  require not is_written_in_between(timeline, day, later) and not timeline.is_retired_by(later)
  claim timeline.wording_on(later) == timeline.standing_wording(day, timeline.trials[i].id)
}

// ## Harms

// Nobody is held to an experiment that has run out. This reads the saved fields, and no helper.
pub proof fn nothing_unconfirmed_outstays_its_days(timeline: Timeline, day: Date) {
  claim if timeline.wording_on(day) is some(wording) and timeline.original?.wording != wording {
    any trial in timeline.trials {
      trial.wording == wording and trial.first_day <= day and match trial.decision {
        none => day <= trial.planned_last_day
        some(decision) => decision.verdict == :kept or day <= decision.day <= trial.planned_last_day
      }
    }
  }
}

// Nobody is held to a rule from the day that it's retired, and it doesn't go missing before that.
pub proof fn a_rule_applies_until_it_is_retired(timeline: Timeline, day: Date) {
  claim if timeline.retired_on is some(retired) and retired <= day {
    timeline.wording_on(day) is none
  } else {
    not timeline.is_retired_by(day)
  }
}

// Nobody who kept to yesterday's rules turns out to have broken them.
pub proof fn the_past_is_never_rewritten(was: Timeline, now: Timeline, today: Date, day: Date) {
  require changes.keeps_trials(was, now) and changes.only_goes_forward(was, now, today)
  require day < today
  claim now.wording_on(day) == was.wording_on(day)
}

// Nor does the history come to say that a proposal would have replaced something else.
pub proof fn what_stood_is_never_rewritten(
  was: Timeline,
  now: Timeline,
  today: Date,
  day: Date,
  id: Str,
) {
  require changes.keeps_trials(was, now) and changes.only_goes_forward(was, now, today)
  require day < today
  claim now.standing_wording(day, without_id: id) == was.standing_wording(day, without_id: id)
}

// More days take no day from any trial. Only a decision can change the wording on one of those.
pub proof fn more_days_displace_nothing(was: Timeline, now: Timeline, i: Size, day: Date) {
  require changes.keeps_trials(was, now) and i < was.trials.size
  require was.trials[i].covers(day) and now.trials[i].decision == was.trials[i].decision
  claim now.wording_on(day) == was.wording_on(day)
}

// An experiment that the house has seen run out can't be given more days afterward.
pub proof fn a_lapsed_trial_stays_lapsed(
  was: Timeline,
  now: Timeline,
  today: Date,
  i: Size,
  day: Date,
) {
  require changes.keeps_trials(was, now) and changes.only_goes_forward(was, now, today)
  require i < was.trials.size and was.trials[i].planned_last_day < today <= day
  claim not now.trials[i].covers(day)
}

// A steward can't write over wording that's in the book, or that's due to be.
pub proof fn writing_in_replaces_nothing(was: Timeline, now: Timeline, today: Date, day: Date) {
  require changes.only_goes_forward(was, now, today) and now.original != was.original
  require today <= day
  claim was.wording_on(day) is none
}

pub proof fn a_new_rule_has_no_past(timeline: Timeline, today: Date, day: Date) {
  require changes.is_fresh(timeline, today) and day < today
  claim timeline.wording_on(day) is none
}
