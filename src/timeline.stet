// A rule's wording through time. This works out which wording applies on any day. Nothing here
// reads a clock, and no job has to run at midnight for an old wording to return.
import time { Date }
import ../share/days { Length }
import ../share/words { Wording, is_same_wording }
import ./changes
import ./trial { Decision, Extension, Trial }

// The wording with which a steward wrote the rule into the book.
pub data Original {
  wording: Wording,
  since: Date,
  last_try_id: Text? = none,  // The rule's latest proposal until then. Later ids sort after it.
}

pub data Timeline {
  original: Original? = none,  // A rule that began as a proposal has none at first.
  trials: List<Trial> = [],    // in the order that they were started, whatever their dates
  retired_on: Date? = none,
} where are_apart(trials) and not (retired_on is some(retired) and any_from(trials, retired))

fn are_apart(trials: [Trial]) -> Bool {
  every i in 0..trials.size {
    every j in 0..i { not trials[i].overlaps(trials[j]) }
  }
}

// Whether a trial covers this day or a later one.
fn any_from(trials: [Trial], day: Date) -> Bool {
  trials.any(trial => trial.covers(max(day, trial.first_day)))
}

// ## Which wording applies

// Returns none on a day when there's no such rule.
pub fn Timeline.wording_on(self, day: Date) -> Wording? {
  if @is_retired_by(day) { return none }
  if @source_on(day) is some(position) { return @trials[position].wording }
  @original_on(day)
}

fn Timeline.original_on(self, day: Date) -> Wording? {
  original = try @original
  if original.since <= day { original.wording } else { none }
}

// Whether the rule has wording on this day or a later one, unless it's retired.
pub fn Timeline.applies_from(self, day: Date) -> Bool {
  claim if @retired_on is none {
    result == any later: Date { day <= later and @wording_on(later) is not none }
  }

  @original is not none or @trials.any(it => it.is_kept()) or any_from(@trials, day)
}

// The position of the trial that gives the rule its wording that day, if any does.
pub fn Timeline.source_on(self, day: Date) -> Size? {
  claim if result is some(found) { found < @trials.size and reaches(@trials[found], day) }
  claim every other in @trials {
    if reaches(other, day) {
      result is some(found) and other.first_day <= @trials[found].first_day
    }
  }

  var latest: Size? = none
  for position, trial in @trials {
    is_later = if latest is some(found) { @trials[found].first_day < trial.first_day } else { true }
    if reaches(trial, day) and is_later { latest = position }
  }

  latest
}

// Whether the trial's wording would apply that day, if there were no later trial.
fn reaches(trial: Trial, day: Date) -> Bool {
  trial.covers(day) or (trial.is_kept() and trial.first_day <= day)
}

// The wording that a proposal is measured against: the last that had been made permanent by that
// day, leaving out the proposal's own, or else the original if it had been written in.
pub fn Timeline.standing_wording(self, day: Date, without_id: Str = "") -> Wording? {
  claim if @trials.any(it => it.id != without_id and was_kept_by(it, day)) {
    any last in @trials {
      last.id != without_id
        and was_kept_by(last, day)
        and result == last.wording
        and every other in @trials {
          if other.id != without_id and was_kept_by(other, day) {
            other.first_day <= last.first_day
          }
        }
    }
  } else if @original is some(original) and original.since <= day {
    result == original.wording
  } else {
    result is none
  }

  kept = @trials.filter(it => it.is_kept() and it.last_day() <= day and it.id != without_id)
  if kept.max_by(it => it.first_day) is some(latest) { latest.wording } else { @original_on(day) }
}

spec fn was_kept_by(trial: Trial, day: Date) -> Bool {
  trial.decision is some(decision) and decision.verdict == :kept and decision.day <= day
}

pub fn Timeline.already_says(self, wording: Str, today: Date) -> Bool {
  @standing_wording(today) is some(standing) and is_same_wording(wording, standing)
}

pub fn Timeline.is_retired_by(self, day: Date) -> Bool {
  @retired_on is some(retired) and retired <= day
}

pub fn Timeline.trial_on(self, day: Date) -> Trial? {
  @trials.first_where(trial => trial.covers(day))
}

pub fn Timeline.find(self, id: Str) -> Trial? {
  claim if result is some(found) {
    found.id == id and @trials.has(found)
  } else {
    every trial in @trials { trial.id != id }
  }

  @trials.first_where(trial => trial.id == id)
}

// ## Changes
// Breaking a type's `where` would be a panic, so `never panics` says that these can't make two
// trials overlap.

pub type Refusal =
  | retired
  | day_has_passed
  | overlap(Trial)
  | unknown_trial
  | cannot_decide(Trial)
  | cannot_extend(Trial)
  | not_later(Trial)
  | too_long(Trial)
  | still_on_trial

pub fn Timeline.start(edit self, trial: Trial, today: Date) {
  require trial.decision is none
  spec is_free = every other in old @trials { not other.overlaps(trial) }
  claim succeeds == (old @retired_on is none and today <= trial.first_day and is_free)
  claim if succeeds { @trials.last() == trial }
  claim if succeeds {
    changes.keeps_trials(old self, self) and @trials.size == (old @trials).size + 1
  }

  claim if succeeds { changes.keeps_plans(old self, self) }
  claim never panics

  if @retired_on is not none { fail Refusal.retired }
  if trial.first_day < today { fail Refusal.day_has_passed }
  if @trials.first_where(it => it.overlaps(trial)) is some(other) { fail Refusal.overlap(other) }
  @trials.push(trial)
}

pub fn Timeline.decide(edit self, id: Str, decision: Decision) {
  claim succeeds
    == ((old self).find(id) is some(found) and found.can_be(decision.verdict, decision.day))
  claim if succeeds { @find(id)?.decision == decision }
  claim changes.keeps_trials(old self, self) and @trials.size == (old @trials).size
  claim changes.keeps_plans(old self, self)
  claim changes.only_goes_forward(old self, self, decision.day)
  claim never panics

  position = @trials.find_where(trial => trial.id == id) else fail Refusal.unknown_trial
  trial = @trials[position]
  if not trial.can_be(decision.verdict, decision.day) { fail Refusal.cannot_decide(trial) }
  @trials[position].decision = decision
}

// Gives a trial more days.
pub fn Timeline.extend(edit self, id: Str, new_last_day: Date, today: Date, steward_id: Str) {
  claim changes.keeps_trials(old self, self) and @trials.size == (old @trials).size
  claim changes.only_goes_forward(old self, self, today)
  claim changes.extends_fairly(old self, self, today, steward_id)
  claim if succeeds { @find(id)?.planned_last_day == new_last_day }
  claim never panics

  position = @trials.find_where(trial => trial.id == id) else fail Refusal.unknown_trial
  trial = @trials[position]
  if trial.decision is not none or not trial.covers(today) { fail Refusal.cannot_extend(trial) }

  // A retired rule only has a running trial if the clock has been set back.
  if @retired_on is not none { fail Refusal.retired }
  old_last_day = trial.planned_last_day
  if new_last_day <= old_last_day { fail Refusal.not_later(trial) }
  if time.days_between(trial.first_day, new_last_day) >= days.max_length {
    fail Refusal.too_long(trial)
  }

  var longer = copy trial
  longer.planned_last_day = new_last_day
  longer.extensions.push(Extension { day: today, steward_id, old_last_day, new_last_day })
  if @trials.first_where(it => old_last_day < it.first_day and it.overlaps(longer)) is some(other) {
    fail Refusal.overlap(other)
  }

  @trials[position] = longer
}

pub fn Timeline.retire(edit self, today: Date) {
  claim never panics

  if @retired_on is not none { fail Refusal.retired }
  if any_from(@trials, today) { fail Refusal.still_on_trial }
  @retired_on = today
}

// The first day, from this one on, when a trial of this length could begin.
pub fn Timeline.first_free_day(self, earliest: Date, length: Length) -> Date {
  var day = earliest
  for trial in @trials.sorted_by(it => it.first_day) {
    shared_day = max(day, trial.first_day)
    if trial.covers(shared_day) and shared_day <= days.last_of(day, length) {
      day = days.plus(trial.last_day(), 1)
    }
  }

  day
}
