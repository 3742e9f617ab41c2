// Reporting a level and withdrawing one, wherever a screen offers that.
import calls
import time
import widgets/dialog
import widgets/toasts
import ../../share/river_time
import ../../share/units { Level, Observation }
import ../../src/board { Station }
import ../../src/readings
import ./layout { Field }
import ./river_clock { river_time_now }

// `children` goes beside the form's own button.
pub view ReadingForm(station: Station, now: Moment, on.saved, children: view()) {
  // The day that "Read earlier" began with, which mustn't follow the clock. It's none for "Read just
  // now".
  var earlier_day: time.Date? = none

  // The time of a reading that was sent and not saved. It may be hours before it's sent again.
  var unsent_at: Moment? = none

  fn choose_earlier() {
    @earlier_day = @earlier_day else river_time.date(@unsent_at else river_time_now() else now)
  }

  fn keep_time(read_at: Moment) {
    @unsent_at = read_at
    @earlier_day = river_time.date(read_at)
  }

  // The day and the clock are only drawn for an earlier reading. Returns whether it was saved.
  fn send(level: Level, day: time.Date?, clock: time.TimeOfDay?) -> Bool {
    entered_at = if day is some(date) and clock is some(of_day) {
      some(river_time.moment(date, of_day))
    } else {
      none
    }

    read_at = entered_at else river_time_now() else now
    await save(level, entered_at, read_at) catch refusal {
      if refusal.kind is not :invalid { keep_time(read_at) }
      fail refusal
    }
  }

  // The server's clock is the better one, but only until there's been a wait for an answer.
  fn save(level: Level, entered_at: Moment?, read_at: Moment) -> Bool {
    await Server.readings.report(station.id, level, entered_at, false) catch refusal {
      if refusal.code != "surprising_level" { fail refusal }
      keep_time(read_at)
      is_sure = await dialog.confirm(
        "Is {level} m right?",
        detail: refusal.message,
        accept: "Yes, save it",
        decline: "Let me correct it",
      )
      if not is_sure { return false }
      await Server.readings.report(station.id, level, read_at, true)
    }

    toasts.show("Saved {level} m for {station.name}.", kind: :success)
    true
  }

  // allow(unchecked-edit): it only suggests when the gauge was read.
  <form
    key={station.id}
    on.submit={
      if await send(form) {
        form.reset()
        @earlier_day = none
        @unsent_at = none
        await on.saved()
      }
    }
  >
    <Field
      label="Water level at {station.name} (m)"
      hint="The danger mark is {station.status.danger_mark} m."
      name="level"
      class="level"
      inputmode="decimal"
      autocomplete="off"
      required
    />
    <div class="segmented" role="group" aria-label="When it was read">
      <button type="button" aria-pressed={@earlier_day is none} on.click={@earlier_day = none}>
        "Read just now"
      </button>
      <button type="button" aria-pressed={@earlier_day is not none} on.click={choose_earlier()}>
        "Read earlier"
      </button>
    </div>
    // allow(undrawn-field): with no day and no time, the reading is for now.
    if @earlier_day is some(day) {
      <div class="pair">
        <Field
          label="Day"
          name="day"
          type="date"
          value="{day}"
          required
        />
        <Field
          label="Bangladesh time"
          name="clock"
          type="time"
          value={@unsent_at.map(river_time.clock_text) else ""}
          required
        />
      </div>
    }
    <div class="row"><button class="primary">"Send the reading"</button>children()</div>
  </form>
}

pub view WithdrawButton(gauge_id: Str, observation: Observation) {
  live decision = calls.deciding_on(observation)
  live described = "{observation.level} m on {river_time.full_text(observation.at)}"

  <button
    class="ghost small"
    aria-label="Withdraw {@described}"
    on.click={
      detail = "Peaks will be worked out again without it."
      if await dialog.confirm(
        "Withdraw {@described}?",
        detail: detail,
        accept: "Withdraw it",
        is_destructive: true,
      ) {
        await Server.readings.withdraw(gauge_id, @decision.seen)
      }
    }
  >
    "Withdraw"
  </button>
}
