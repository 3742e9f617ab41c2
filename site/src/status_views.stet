// How a gauge's condition and its latest reading look, on every screen that has them.
import icons { Icon }
import ../../share/condition { Condition, Status, margin_text }
import ./wording { ago_text }

// Each condition has a shape as well as a color.
pub view ConditionBadge(condition: Condition) {
  <span class="condition is-{condition.name}">
    match condition {
      :unknown => <Icon name={icons.circle_help}/>
      :below => <Icon name={icons.waves}/>
      :near => <Icon name={icons.circle_alert}/>
      :above => <Icon name={icons.triangle_alert}/>
    }
    {condition.label}
  </span>
}

pub view LatestReading(status: Status, now: Moment) {
  <div class="latest">
    if status.latest is some(latest) {
      margin = margin_text(latest.level, status.danger_mark)
      if status.condition(now) is :unknown {
        <p class="silence">"Overdue. Last read {ago_text(latest.at, now)}."</p>
        if status.may_give(latest.level, now) {
          <p class="danger">"It was then {margin}."</p>
        }
      } else {
        <p>
          <strong class="level">"{latest.level} m"</strong> " "
          <span class="muted">{ago_text(latest.at, now)}</span>
        </p>
        <p class="margin">{margin}</p>
      }
    } else {
      <p class="silence">"Never read."</p>
    }
  </div>
}
