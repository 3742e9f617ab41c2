// Where the officer lists the gauges.
import icons { Icon }
import ../../share/units { hours_text }
import ../../src/gauges { ListedGauge }
import ./gauge_forms { AddGaugeDialog }
import ./layout { Shell }

view GaugesScreen() at "/gauges" in Shell {
  live listed = await Server.gauges.list()
  var is_adding = false

  <title>"Gauges"</title>
  <header>
    <hgroup>
      <h1>"Gauges"</h1>
      <p>"From the top of the river down, with the time that a peak usually takes between them."</p>
    </hgroup>
    <button class="primary" on.click={@is_adding = true}>
      <Icon name={icons.plus}/>"Add a gauge"
    </button>
  </header>
  if @listed.is_empty() {
    <p class="empty">"Start with the gauge that's furthest upstream."</p>
  }
  <ol class="course">
    for gauge in @listed { <GaugeRow gauge={gauge}/> }
  </ol>
  if @is_adding {
    <AddGaugeDialog listed={@listed} on.close={@is_adding = false}/>
  }
}

view GaugeRow(gauge: ListedGauge) {
  live details = gauge.details

  <li>
    if gauge.stretch is some(stretch) {
      <p class="stretch"><Icon name={icons.arrow_down}/>{hours_text(stretch.hours)}</p>
    }
    <div class="card gauge">
      <div>
        <h2>{@details.name} " " <small class="muted">{@details.district}</small></h2>
        <p class="facts">
          "Danger mark {@details.danger_mark} m · overdue after {@details.fresh_hours.with_noun("hour", "hours")}"
        </p>
      </div>
    </div>
  </li>
}
