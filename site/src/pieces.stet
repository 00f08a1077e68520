// Small views that several screens draw.
import icons { Icon }
import time { Date }
import extra/diff_view
import extra/prose_diff
import ../../share/moods { Mood, no_notes, tally }
import ../../share/stages { Stage }
import ../../share/topics { Topic }
import ../../src/cards { Run }
import ./phrases

pub view TopicIcon(topic: Topic) {
  match topic {
    :guests => <Icon name={icons.door_open}/>
    :noise => <Icon name={icons.volume_2}/>
    :kitchen => <Icon name={icons.cooking_pot}/>
    :cleaning => <Icon name={icons.sparkles}/>
    :money => <Icon name={icons.wallet}/>
    :other => <Icon name={icons.sofa}/>
  }
}

table tone(stage: Stage) -> Literal {
  :waiting        => "primary"
  :running        => "on-trial"
  :booked         => "on-trial"
  :about_to_lapse => "warning"
  :kept           => "success"
  :ending_early   => "danger"
  :ended_early    => "danger"
  else            => "quiet"
}

pub view StageBadge(stage: Stage) {
  <span class="badge {tone(stage)}">{phrases.stage_name(stage)}</span>
}

// A mark for each of a trial's days, filled in up to this one.
pub view DayMarks(run: Run, day: Date) {
  <div class="day-marks" aria-hidden="true">
    for marked in run.first_day.through(run.last_day) key marked.day_number() {
      <span class.reached={marked <= day}></span>
    }
  </div>
}

table mood_tone(mood: Mood) -> Literal {
  :working     => "success"
  :mixed       => "warning"
  :not_working => "danger"
}

pub view MoodLabel(mood: Mood) {
  <span class="status {mood_tone(mood)}">{mood.label()}</span>
}

pub view MoodTally(moods: [Mood]) {
  <div class="row tally">
    if moods.is_empty() { <span class="muted">{no_notes}</span> }
    for (mood, counted) in tally(moods) key mood {
      <span class="status {mood_tone(mood)}">{counted}</span>
    }
  </div>
}

// Marks the words that a proposal adds and removes.
pub view Changes(previous: Str, proposed: Str) {
  <diff_view.Prose
    class="changes"
    before={prose_diff.from_text(previous)}
    after={prose_diff.from_text(proposed)}
    whole_text={true}
  />
}
