// How a gauge's condition, its latest reading and its trend look, on every screen that has them.
import icons { Icon }
import ../../share/condition { Condition, margin_text }
import ../../share/trend { Trend }
import ../../share/units { gap_text }
import ../../src/board { Station }
import ./wording { ago_text, when_text }

// Each condition has a shape as well as a color.
pub view ConditionBadge(condition: Condition) {
  <span class="condition is-{condition.name}">
    match condition {
      :unknown => <Icon name={icons.circle_help}/>
      :below => <Icon name={icons.waves}/>
      :near => <Icon name={icons.circle_alert}/>
      :above => <Icon name={icons.triangle_alert}/>
    }
    {condition.label}
  </span>
}

pub view LatestReading(station: Station, now: Moment) {
  <div class="latest">
    status = station.status
    if status.latest is some(latest) {
      margin = margin_text(latest.level, status.danger_mark)
      if status.condition(now) is :unknown {
        <p class="silence">"Overdue. Last read {ago_text(latest.at, now)}."</p>
        if status.may_give(latest.level, now) {
          <p class="danger">"It was then {margin}."</p>
        }
      } else {
        <p>
          <strong class="level">"{latest.level} m"</strong> " "
          <span class="muted">{ago_text(latest.at, now)}</span>
        </p>
        <p class="margin">{margin}</p>
      }
    } else {
      <p class="silence">"Never read."</p>
    }
    if station.trend is some(trend) and trend.may_be_given(status, now) {
      <TrendLine trend={trend} now={now}/>
    }
  </div>
}

view TrendLine(trend: Trend, now: Moment) {
  live since = when_text(trend.since, now)

  <p class="trend">
    match trend.direction() {
      :rising => {
        <Icon name={icons.arrow_up}/>"Rising: up {gap_text(trend.change)} since {@since}"
      }
      :falling => {
        <Icon name={icons.arrow_down}/>"Falling: down {gap_text(trend.change)} since {@since}"
      }
      :steady => "Steady since {@since}"
    }
  </p>
}
