// The public board.
import ../../src/board { Station }
import ./layout { Shell }
import ./peak_views { PeakOutlook }
import ./river_clock { river_clock }
import ./status_views { ConditionBadge, LatestReading }

view BoardScreen() at "/" in Shell {
  live river = await Server.board.river()
  live clock = river_clock(@river.as_of)

  <h1>"The river"</h1>
  if @river.stations.is_empty() {
    <p class="empty">"No gauges have been listed yet."</p>
  }
  <ol class="stations">
    for station in @river.stations { <StationRow station={station} now={@clock.now}/> }
  </ol>
}

view StationRow(station: Station, now: Moment) {
  <li class="station">
    <h3>{station.name}</h3>
    <ConditionBadge condition={station.status.condition(now)}/>
    <LatestReading status={station.status} now={now}/>
    <PeakOutlook station={station} now={now}/>
  </li>
}
