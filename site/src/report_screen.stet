// A volunteer's own gauges.
import ../../share/condition { Status }
import ../../share/river_time
import ../../src/logbook { Entry, OwnGauge }
import ../../src/phones
import ./hydrograph { Hydrograph }
import ./layout { Shell }
import ./peak_views { PeakOutlook }
import ./phone_form { OwnPhoneForm }
import ./reading_forms { ReadingForm, WithdrawButton }
import ./river_clock { RiverClock }
import ./status_views { ConditionBadge, LatestReading }
import ./wording { when_text }

view ReportScreen() at "/report" in Shell {
  live own = await Server.logbook.own_gauges()
  live phone = await Server.phones.mine()

  <title>"Your gauges"</title>
  <RiverClock as_of={@own.as_of}>
    view content(now) {
      <header>
        <hgroup>
          <h1>"Your gauges"</h1><p>"Only read a gauge if you can reach it safely."</p>
        </hgroup>
      </header>
      if @own.gauges.is_empty() {
        <p class="empty">"You have no gauge yet. Ask the duty officer to give you one."</p>
      }
      for gauge in @own.gauges { <OwnGaugeCard gauge={gauge} now={now}/> }
      if @phone is none { <OwnPhoneForm saved={@phone}/> }
    }
  </RiverClock>
}

view OwnGaugeCard(gauge: OwnGauge, now: Moment) {
  live station = gauge.station

  <article class="card columns own-gauge">
    <div class="stack">
      <div class="row">
        <h2>{@station.name}</h2>
        <ConditionBadge condition={@station.status.condition(now)}/>
      </div>
      <LatestReading station={@station} now={now}/>
      <PeakOutlook station={@station} now={now}/>
      <NextReading status={@station.status} now={now}/>
      <ReadingForm station={@station} now={now} key={gauge.id} on.saved={}/>
    </div>
    <div class="stack">
      <h3>"Latest readings"</h3>
      if gauge.entries.is_empty() {
        <p class="muted">"Yours will be the first."</p>
      } else {
        <Hydrograph station={@station} now={now}/>
        <EntryList gauge_id={gauge.id} entries={gauge.entries}/>
        <a href="/gauges/{gauge.id}">"See the full chart and earlier readings"</a>
      }
    </div>
  </article>
}

view NextReading(status: Status, now: Moment) {
  if status.overdue_at() is some(deadline) and deadline > now {
    <p class="alert next-reading">"The next reading is needed by {when_text(deadline, now)}."</p>
  } else {
    <p class="alert warning next-reading">"A reading is needed now."</p>
  }
}

view EntryList(gauge_id: Str, entries: [Entry]) {
  <ul class="list">
    for entry in entries key entry.observation.at {
      <li>
        <div>
          <strong>"{entry.observation.level} m"</strong>
          <small>"{river_time.full_text(entry.observation.at)} · {entry.reporter else ""}"</small>
        </div>
        if entry.may_withdraw {
          <WithdrawButton gauge_id={gauge_id} observation={entry.observation}/>
        }
      </li>
    }
  </ul>
}
