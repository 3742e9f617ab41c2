// The public board.
import ../../src/board { Station }
import ../../src/notices
import ./headline { Headline }
import ./hydrograph { ChartKey, Hydrograph }
import ./layout { Shell }
import ./notice_views { NoticeCard }
import ./peak_views { PeakOutlook }
import ./river_clock { RiverClock }
import ./status_views { ConditionBadge, LatestReading }

view BoardScreen() at "/" in Shell {
  live river = await Server.board.river()
  live published = await Server.notices.current()

  <RiverClock as_of={@river.as_of}>
    view content(now) {
      for notice in @published if notice.ends_at > now { <NoticeCard notice={notice}/> }
      if @river.stations.is_empty() {
        <h1>"The river"</h1>
        <p class="empty">"No gauges have been listed yet."</p>
      } else {
        <Headline stations={@river.stations} now={now}/>
        <div class="heading">
          <h2>"Gauges, from the top of the river down"</h2>
          <ChartKey/>
        </div>
        <ol class="stations">
          for station in @river.stations { <StationRow station={station} now={now}/> }
        </ol>
        <p class="muted">
          "Times are Bangladesh's. A peak's arrival is an estimate from the usual travel time, so it can come sooner. The water can go higher than an estimate, as with local rain or a tributary. An unknown gauge may be above its danger mark."
        </p>
      }
    }
  </RiverClock>
}

view StationRow(station: Station, now: Moment) {
  live condition = station.status.condition(now)

  <li class="station card is-{@condition.name}">
    <div class="name">
      <div>
        <h3><a href="/gauges/{station.id}">{station.name}</a></h3>
        <small class="muted">{station.district}</small>
      </div>
      <ConditionBadge condition={@condition}/>
    </div>
    <LatestReading station={station} now={now}/>
    <Hydrograph station={station} now={now}/>
    <PeakOutlook station={station} now={now}/>
  </li>
}
