import ./helpers/dates { march }
import ./helpers/samples { decided, sample_timeline, tried }
import ./timeline

test "trials that touch leave no gap, and one that's called off leaves no mark" {
  var timeline = sample_timeline()
  for trial in [tried("off", 12, 13), tried("b", 7, 9)] { timeline.start(trial, march(2)) }
  timeline.decide("off", decided(:called_off, 2))
  timeline.decide("b", decided(:kept, 8))
  timeline.retire(march(20))
  expect of(timeline).map(
    it => "{it.first_day.day}-{it.last_day?.day else 0} {it.wording else "none"} {it.is_trial}"
  ) == ["2-3 o false", "4-6 a true", "7-8 b true", "9-19 b false", "20-0 none false"]
}

expect of(Timeline {}).is_empty()
