// A gauge's levels over the last three days, with its danger mark and the peaks that are expected.
import ../../share/river_time
import ../../share/units { Observation }
import ../../src/board { Station }
import ./plot { Plot }

// Every small chart covers the same times, so a peak can be seen moving from one row to the next.
pub view Hydrograph(station: Station, now: Moment, is_large: Bool = false) {
  live readings = station.recent.filter(reading => reading.at >= now - 72h)
  live plot = Plot(now - 72h, now + 36h, @readings, station.status.danger_mark)
  live mark_y = @plot.y(station.status.danger_mark)

  <svg
    class="hydrograph"
    class.large={is_large}
    role="img"
    aria-label="Water levels at {station.name}"
  >
    <rect class="future" x="{@plot.x(now)}%" width="{100.0 - @plot.x(now)}%" height="100%"/>
    if is_large { <Axes plot={@plot} now={now}/> }
    <Water plot={@plot} readings={@readings} longest_gap={1h * station.status.fresh_hours}/>
    <line class="mark" x2="100%" y1="{@mark_y}%" y2="{@mark_y}%"/>
    if is_large {
      <text class="mark-label" x="4" y="{@mark_y}%" dy="-6">"Danger mark"</text>
      for reading in @readings key reading.at {
        <circle class="reading" cx="{@plot.x(reading.at)}%" cy="{@plot.y(reading.level)}%" r="2.5"/>
      }
    } else if @readings.last() is some(last) {
      <circle class="reading" cx="{@plot.x(last.at)}%" cy="{@plot.y(last.level)}%" r="2.5"/>
    }
    for peak in station.peaks key peak.at {
      <circle class="peak" cx="{@plot.x(peak.at)}%" cy="{@plot.y(peak.level)}%" r="4.5"/>
    }
    for i, arrival in station.arrivals key i {
      if arrival.expected_at < @plot.start or arrival.expected_at > @plot.end { continue }
      x = @plot.x(arrival.expected_at)
      <line class="expected" x1="{x}%" x2="{x}%" y2="100%"/>
    }
  </svg>
}

// Where the gauge was silent for too long, the line is dotted, since nobody knows what it did.
view Water(plot: Plot, readings: [Observation], longest_gap: Duration) {
  if readings.first() is some(first) and readings.last() is some(last) {
    surface = readings.map(reading => "{plot.x(reading.at)},{plot.y(reading.level)}").join(" ")
    <svg viewBox="0 0 100 100" preserveAspectRatio="none">
      <polygon class="water" points="{plot.x(first.at)},100 {surface} {plot.x(last.at)},100"/>
    </svg>
  }
  for i in 1..readings.size {
    (from, to) = (readings[i - 1], readings[i])
    <line
      class="surface"
      class.gap={to.at - from.at > longest_gap}
      x1="{plot.x(from.at)}%"
      y1="{plot.y(from.level)}%"
      x2="{plot.x(to.at)}%"
      y2="{plot.y(to.level)}%"
    />
  }
}

view Axes(plot: Plot, now: Moment) {
  for level in plot.grid_levels() key level.units {
    <line class="grid" x2="100%" y1="{plot.y(level)}%" y2="{plot.y(level)}%"/>
    <text class="level-label" x="-6" y="{plot.y(level)}%" dy="4" text-anchor="end">"{level}"</text>
  }
  for midnight in plot.midnights() key midnight {
    <line class="grid" x1="{plot.x(midnight)}%" x2="{plot.x(midnight)}%" y2="100%"/>
    <text class="day-label" x="{plot.x(midnight)}%" y="100%" dy="16" text-anchor="middle">
      {river_time.day_text(midnight)}
    </text>
  }
  <text x="{plot.x(now)}%" dy="-6" text-anchor="middle">"Now"</text>
}

pub view ChartKey() {
  <p class="key">
    <span>
      <svg aria-hidden="true"><line class="mark" x2="18" y1="7" y2="7"/></svg>"Danger mark"
    </span>
    <span>
      <svg aria-hidden="true"><circle class="peak" cx="11" cy="7" r="4.5"/></svg>"Peak seen"
    </span>
    <span>
      <svg aria-hidden="true"><line class="expected" x1="13" x2="13" y1="1" y2="13"/></svg>
      "Peak expected"
    </span>
  </p>
}
