import ./helpers/dates { march }
import ./helpers/samples { decided, sample_timeline, tried }
import ./trial { Verdict }

// A letter for the wording on each of the first days of March, or a dash for none.
fn letters(timeline: Timeline, days: Int = 10) -> Text {
  march(1).through(march(days)).map(day => timeline.wording_on(day) else "-").join("")
}

test "the previous wording returns the day after a trial's last" {
  expect letters(sample_timeline()) == "-ooaaaoooo"
}

test "a trial that's kept stays, even if that's done on its first day or its last" {
  var timeline = sample_timeline()
  timeline.decide("a", decided(:kept, each(4, 5, 6)))
  expect letters(timeline) == "-ooaaaaaaa"
}

test "a trial can't be kept before it begins or once it has lapsed" {
  var timeline = sample_timeline()
  expect timeline.decide("a", decided(:kept, each(3, 7))) fails :cannot_decide(_)
}

test "a trial that's ended early still covers that day, and frees the rest" {
  var timeline = sample_timeline()
  timeline.decide("a", decided(:ended_early, 4))
  expect letters(timeline) == "-ooaoooooo"
  expect timeline.decide("a", decided(:kept, 4)) fails :cannot_decide(_)
  expect timeline.start(tried("b", 4, 5), march(4)) fails :overlap(_)
  timeline.start(tried("b", 5, 5), march(4))
  expect letters(timeline) == "-ooabooooo"
}

test "a trial that's called off never applies, and blocks nothing" {
  var timeline = sample_timeline()
  timeline.decide("a", decided(:called_off, 3))
  expect letters(timeline) == "-ooooooooo"
  timeline.start(tried("b", 3, 7), march(3))
}

test "trials may touch, but may not share a day" {
  var timeline = sample_timeline()
  (first, last) = each((3, 4), (6, 7), (5, 5), (3, 9), (4, 6))
  expect timeline.start(tried("x", first, last), march(2)) fails :overlap(_)
  timeline.start(tried("b", 7, 8), march(2))
  timeline.start(tried("c", 3, 3), march(2))
  expect letters(timeline) == "-ocaaabboo"
}

test "a trial falls back to one that was kept after it was booked" {
  var timeline = sample_timeline()
  timeline.start(tried("b", 2, 3), march(2))
  timeline.decide("b", decided(:kept, 2))
  expect letters(timeline) == "-bbaaabbbb"
}

test "the wording that was kept last stands, even if its trial was booked first" {
  var timeline = sample_timeline()
  timeline.start(tried("b", 2, 3), march(2))
  timeline.decide("b", decided(:kept, 2))
  timeline.decide("a", decided(:kept, 5))
  timeline.start(tried("c", 7, 8), march(5))
  expect letters(timeline) == "-bbaaaccaa"
  expect timeline.standing_wording(march(7), without_id: "c") == "a"
  expect timeline.standing_wording(march(5), without_id: "a") == "b"
}

test "a new rule whose trial lapses is no rule at all" {
  expect letters(Timeline { trials: [tried("a", 4, 6)] }) == "---aaa----"
}

test "a rule is retired only once its trials are over" {
  var timeline = sample_timeline()
  expect timeline.retire(march(each(3, 6))) fails :still_on_trial
  timeline.retire(march(8))
  expect letters(timeline) == "-ooaaao---"
  expect timeline.start(tried("b", 9, 9), march(8)) fails :retired
}

test "a trial that's given more days covers them, and keeps a record of each time" {
  var timeline = sample_timeline()
  timeline.extend("a", march(7), march(4), "sam")
  timeline.extend("a", march(9), march(7), "kim")
  expect letters(timeline) == "-ooaaaaaao"
  expect timeline.trials[0].extensions == [
    Extension { day: march(4), steward_id: "sam", old_last_day: march(6), new_last_day: march(7) },
    Extension { day: march(7), steward_id: "kim", old_last_day: march(7), new_last_day: march(9) },
  ]
}

test "more days may touch a booked trial, but may not reach it or pass over it" {
  var timeline = sample_timeline()
  timeline.start(tried("b", 8, 9), march(4))
  expect timeline.extend("a", march(each(8, 9, 10)), march(5), "sam") fails :overlap(_)
  timeline.extend("a", march(7), march(5), "sam")
  expect letters(timeline) == "-ooaaaabbo"
  timeline.decide("b", decided(:called_off, 5))
  timeline.extend("a", march(10), march(5), "sam")
  expect letters(timeline) == "-ooaaaaaaa"
}

test "a retired rule's trial gets no more days, even if the clock is set back" {
  var timeline = sample_timeline()
  timeline.retire(march(8))
  expect timeline.extend("a", march(9), march(6), "sam") fails :retired
}

type Few = Int where 0 <= it <= 4
type Step = sleep | start(Few, Few) | decide(Few, Verdict) | extend(Few, Few)

// The model is a wall calendar with two rows, which is written on as each thing happens: the
// standing wording for each day, and the trial on it.
test "any run of starts, decisions and more days matches a wall calendar" (steps: List<Step>) {
  var timeline = Timeline { original: Original { wording: "o", since: march(1) } }
  var standing = List.filled(31, Text("o")), on_trial = List.filled(31, Text("")), today = 1
  var decided_ids = Set<Text>()
  for step in steps {
    match step {
      :sleep => today = min(today + 1, 20)
      :start(delay, extra) => {
        (first, last, id) = (today + delay, today + delay + extra, "<{timeline.trials.size}>")
        var free = first
        while on_trial[free..min(free + extra + 1, 31)].any(it => it != "") { free += 1 }
        expect timeline.first_free_day(march(first), extra + 1) == march(free)

        is_free = on_trial[first..last + 1].all(it => it == "")
        expect is_free != (timeline.start(tried(id, first, last), march(today)) fails _)
        if is_free { on_trial[first..last + 1].fill(id) }
      }
      :decide(number, verdict) => {
        id = "<{number}>"
        timeline.decide(id, decided(verdict, today)) catch _ { continue }
        decided_ids.add(id)
        for day in today + 1..31 {
          if on_trial[day] == id { on_trial[day] = "" }
          if verdict == :kept { standing[day] = id }
        }
      }
      :extend(number, ahead) => {
        (id, last) = ("<{number}>", today + ahead)
        is_allowed = on_trial[today] == id
          and not decided_ids.has(id)
          and on_trial[last] == ""
          and on_trial[today..last].all(it => it == id or it == "")
        expect is_allowed != (timeline.extend(id, march(last), march(today), "sam") fails _)
        if is_allowed { on_trial[today..last + 1].fill(id) }
      }
    }
  }

  for day in 1..31 {
    expected = if on_trial[day] == "" { standing[day] } else { on_trial[day] }
    expect timeline.wording_on(march(day)) == expected
    expect timeline.standing_wording(march(day), on_trial[day]) == standing[day]
  }
}
