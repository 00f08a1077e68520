// Where a proposal has got to. This is worked out from the date, and never saved.
pub type Stage =
  | waiting
  | withdrawn
  | declined
  | booked
  | called_off
  | running
  | about_to_lapse
  | ending_early  // It was ended today, and applies until midnight.
  | lapsed
  | ended_early
  | kept

pub fn Stage.is_running(self) -> Bool { self is :running | :about_to_lapse | :ending_early }
pub fn Stage.is_open(self) -> Bool { self is :waiting | :booked or @is_running() }
