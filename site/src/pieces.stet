// Small views that several screens draw.
import icons { Icon }
import time { Date }
import ../../share/topics { Topic }
import ../../src/cards { Run, Stage }
import ./phrases

pub view TopicIcon(topic: Topic) {
  match topic {
    :guests => <Icon name={icons.door_open}/>
    :noise => <Icon name={icons.volume_2}/>
    :kitchen => <Icon name={icons.cooking_pot}/>
    :cleaning => <Icon name={icons.sparkles}/>
    :money => <Icon name={icons.wallet}/>
    :other => <Icon name={icons.sofa}/>
  }
}

table tone(stage: Stage) -> Literal {
  :waiting        => "primary"
  :running        => "on-trial"
  :booked         => "on-trial"
  :about_to_lapse => "warning"
  :kept           => "success"
  :ended_early    => "danger"
  else            => "quiet"
}

pub view StageBadge(stage: Stage) {
  <span class="badge {tone(stage)}">{phrases.stage_name(stage)}</span>
}

// A mark for each of a trial's days, filled in up to this one.
pub view DayMarks(run: Run, day: Date) {
  <div class="day-marks" aria-hidden="true">
    for marked in run.first_day.through(run.last_day) key marked.day_number() {
      <span class.reached={marked <= day}></span>
    }
  </div>
}
