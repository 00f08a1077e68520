// One trial: a wording, the days that it covers, and what became of it.
import time { Date }
import ../share/words { Remark, Wording }

pub type Verdict = kept | ended_early | called_off

pub data Decision { verdict: Verdict, day: Date, steward_id: Text, remark: Remark }

// One time that a trial was given more days.
pub data Extension { day: Date, steward_id: Text, old_last_day: Date, new_last_day: Date }

// Nothing is saved when a trial lapses. It simply has no decision, and its last day has passed.
pub data Trial {
  id: Text,  // the same as its proposal's
  wording: Wording,
  first_day: Date,
  planned_last_day: Date,  // This moves when it's given more days.
  decision: Decision? = none,
  extensions: List<Extension> = [],  // oldest first
}
  where first_day <= planned_last_day
    and (if decision is some(made) {
      is_timely(made.verdict, made.day, first_day, planned_last_day)
    } else {
      true
    })

fn is_timely(verdict: Verdict, day: Date, first_day: Date, last_day: Date) -> Bool {
  match verdict {
    :kept => first_day <= day <= last_day
    :ended_early => first_day <= day < last_day
    :called_off => day < first_day
  }
}

pub fn Trial.can_be(self, verdict: Verdict, today: Date) -> Bool {
  // A trial that has lapsed can't be brought back, and one that's running can always be kept.
  claim if @planned_last_day < today { not result }
  claim if verdict == :kept { result == (@decision is none and @covers(today)) }
  claim if verdict == :called_off { result == (@decision is none and today < @first_day) }
  claim if verdict == :ended_early {
    result == (@decision is none and @covers(today) and today != @planned_last_day)
  }

  @decision is none and is_timely(verdict, today, @first_day, @planned_last_day)
}

// A decision ends a trial on the day that it's made. So one that's called off covers no days.
pub fn Trial.last_day(self) -> Date { @decision?.day else @planned_last_day }

// The last day that it was started with, before any more days.
pub fn Trial.first_planned_last_day(self) -> Date {
  @extensions.first()?.old_last_day else @planned_last_day
}

pub fn Trial.covers(self, day: Date) -> Bool {
  claim if result {
    @first_day <= day <= @planned_last_day and @decision?.verdict != :called_off
  }

  claim if @decision is none and @first_day <= day <= @planned_last_day { result }
  claim if @decision is some(made) { result == (@first_day <= day <= made.day) }

  @first_day <= day <= @last_day()
}

pub fn Trial.overlaps(self, other: Trial) -> Bool {
  claim if result {
    any day: Date { @covers(day) and other.covers(day) }
  }

  claim if not result {
    every day: Date { not (@covers(day) and other.covers(day)) }
  }

  later_start = if @first_day < other.first_day { other.first_day } else { @first_day }
  @covers(later_start) and other.covers(later_start)
}

pub fn Trial.is_kept(self) -> Bool { @decision?.verdict == :kept }
