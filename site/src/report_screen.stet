// A volunteer's own gauges.
import ../../share/river_time
import ../../src/logbook { OwnGauge }
import ./layout { Shell }
import ./peak_views { PeakOutlook }
import ./phone_form { OwnPhoneForm }
import ./reading_forms { ReadingForm, WithdrawButton }
import ./river_clock { river_clock }
import ./status_views { ConditionBadge, LatestReading }
import ../../src/phones

view ReportScreen() at "/report" in Shell {
  live own = await Server.logbook.own_gauges()
  live phone = await Server.phones.mine()
  live clock = river_clock(@own.as_of)

  <title>"Your gauges"</title>
  <h1>"Your gauges"</h1>
  if @own.gauges.is_empty() {
    <p class="empty">"You have no gauge yet. Ask the duty officer to give you one."</p>
  }
  for gauge in @own.gauges { <OwnGaugeCard gauge={gauge} now={@clock.now}/> }
  if @phone is none { <OwnPhoneForm saved={@phone}/> }
}

view OwnGaugeCard(gauge: OwnGauge, now: Moment) {
  live station = gauge.station

  <article class="card columns">
    <div class="stack">
      <div class="row">
        <h2>{@station.name}</h2>
        <ConditionBadge condition={@station.status.condition(now)}/>
      </div>
      <LatestReading status={@station.status} now={now}/>
      <ReadingForm station={@station} now={now} key={gauge.id} on.saved={}/>
    </div>
    <div class="stack">
      <PeakOutlook station={@station} now={now}/>
      <h3>"Latest readings"</h3>
      if gauge.entries.is_empty() { <p class="muted">"Yours will be the first."</p> }
      <ul class="list">
        for entry in gauge.entries key entry.observation.at {
          <li>
            <div>
              <strong>"{entry.observation.level} m"</strong>
              <small>
                "{river_time.full_text(entry.observation.at)} · {entry.reporter else ""}"
              </small>
            </div>
            if entry.may_withdraw {
              <WithdrawButton gauge_id={gauge.id} observation={entry.observation}/>
            }
          </li>
        }
      </ul>
      <a href="/gauges/{gauge.id}">"See the chart and earlier readings"</a>
    </div>
  </article>
}
