// Where the officer lists the gauges.
import calls
import icons { Icon }
import widgets/dialog
import ../../share/units { hours_text }
import ../../src/gauges { ListedGauge, Stretch }
import ../../src/past_floods
import ../../src/people { Person }
import ./flood_list { PastFloods }
import ./gauge_forms { AddGaugeDialog, EditGaugeDialog, MoveGaugeDialog, TravelDialog }
import ./layout { Shell }
import ./volunteer_picker { VolunteerPicker }

view GaugesScreen() at "/gauges" in Shell {
  live listed = await Server.gauges.list()
  live everyone = await Server.people.list()
  live floods = await Server.past_floods.list()
  var is_adding = false

  <title>"Gauges"</title>
  <header>
    <hgroup>
      <h1>"Gauges"</h1>
      <p>"From the top of the river down, with the time that a peak usually takes between them."</p>
    </hgroup>
    <button class="primary" on.click={@is_adding = true}>
      <Icon name={icons.plus}/>"Add a gauge"
    </button>
  </header>
  if @listed.is_empty() {
    <p class="empty">"Start with the gauge that's furthest upstream."</p>
  }
  <ol class="course">
    for gauge in @listed {
      <GaugeRow gauge={gauge} listed={@listed} everyone={@everyone}/>
    }
  </ol>
  <PastFloods floods={@floods} gauges={@listed}/>
  if @is_adding {
    <AddGaugeDialog listed={@listed} on.close={@is_adding = false}/>
  }
}

view GaugeRow(gauge: ListedGauge, listed: [ListedGauge], everyone: [Person]) {
  live details = gauge.details

  <li>
    if gauge.stretch is some(stretch) { <StretchLine gauge={gauge} stretch={stretch}/> }
    <div class="card gauge">
      <div>
        <h2>{@details.name} " " <small class="muted">{@details.district}</small></h2>
        <p class="facts">
          "Danger mark {@details.danger_mark} m · overdue after {@details.fresh_hours.with_noun("hour", "hours")}"
        </p>
      </div>
      <VolunteerPicker gauge={gauge} everyone={everyone}/>
      <GaugeButtons gauge={gauge} listed={listed}/>
    </div>
  </li>
}

view StretchLine(gauge: ListedGauge, stretch: Stretch) {
  var is_editing = false

  <div class="stretch">
    <Icon name={icons.arrow_down}/>
    <span>{hours_text(stretch.hours)}</span>
    <button
      class="ghost small"
      aria-label="Change the travel time to {gauge.details.name}"
      on.click={@is_editing = true}
    >
      "Change"
    </button>
  </div>
  if @is_editing {
    <TravelDialog gauge={gauge} stretch={stretch} on.close={@is_editing = false}/>
  }
}

view GaugeButtons(gauge: ListedGauge, listed: [ListedGauge]) {
  live name = gauge.details.name
  live decision = calls.deciding_on(gauge.details)
  var is_editing = false
  var is_moving = false

  fn remove() {
    detail =
      "All of its readings go with it, and so do its levels in past floods. This can't be undone."
    if await dialog.confirm(
      "Remove {@name}?",
      detail: detail,
      accept: "Remove",
      is_destructive: true,
    ) {
      await Server.gauges.remove(gauge.id, @decision.seen)
    }
  }

  <div class="row buttons">
    <button class="ghost small" aria-label="Edit {@name}" on.click={@is_editing = true}>
      "Edit"
    </button>
    if listed.size > 1 {
      <button class="ghost small" aria-label="Move {@name}" on.click={@is_moving = true}>
        "Move"
      </button>
    }
    <button class="ghost small" aria-label="Remove {@name}" on.click={await remove()}>
      "Remove"
    </button>
  </div>
  if @is_editing {
    <EditGaugeDialog gauge={gauge} key={gauge.id} on.close={@is_editing = false}/>
  }
  if @is_moving {
    <MoveGaugeDialog gauge={gauge} listed={listed} on.close={@is_moving = false}/>
  }
}
