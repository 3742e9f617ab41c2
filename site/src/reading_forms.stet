// Reporting a level and withdrawing one, wherever a screen offers that.
import calls
import time
import widgets/dialog
import widgets/toasts
import ../../share/river_time
import ../../share/units { Level, Observation }
import ../../src/board { Station }
import ../../src/readings
import ./layout { Field }
import ./river_clock { river_time_now }

// `children` goes beside the form's own button.
pub view ReadingForm(station: Station, now: Moment, on.saved, children: view()) {
  // The day that "Read earlier" began with, or none for "Read just now". It mustn't follow the
  // clock.
  var earlier_day: time.Date? = none

  // The time of a reading that was sent and not saved. It may be hours before it's sent again.
  var unsent_at: Moment? = none
  var question: Question? = none

  fn choose_earlier() {
    @earlier_day = @earlier_day else river_time.date(@unsent_at else river_time_now() else now)
  }

  fn keep_time(read_at: Moment) {
    @unsent_at = read_at
    @earlier_day = river_time.date(read_at)
  }

  // The day and the clock are only drawn for an earlier reading, and `is_yes` only comes from the
  // question's own button. Returns whether it was saved.
  fn send(level: Level, day: time.Date?, clock: time.TimeOfDay?, is_yes: Bool = false) -> Bool {
    is_checked = is_yes and @question?.level == level
    @question = none
    entered_at = if day is some(date) and clock is some(of_day) {
      some(river_time.moment(date, of_day))
    } else {
      none
    }

    // The server's clock is the better one, so the page's only dates a later try.
    read_at = entered_at else river_time_now() else now
    await Server.readings.report(station.id, level, entered_at, is_checked) catch refusal {
      is_surprising = refusal.code == "surprising_level"
      if is_surprising or refusal.kind is not :invalid { keep_time(read_at) }
      if not is_surprising { fail refusal }
      @question = Question { level, reason: refusal.message }
      return false
    }

    toasts.show("Saved {level} m for {station.name}.", kind: :success)
    true
  }

  // allow(unchecked-edit): it only suggests when the gauge was read.
  <form
    key={station.id}
    on.submit={
      if await send(form) {
        form.reset()
        @earlier_day = none
        @unsent_at = none
        await on.saved()
      }
    }
  >
    <Field
      label="Water level at {station.name} (m)"
      hint="The danger mark is {station.status.danger_mark} m."
      name="level"
      class="level"
      inputmode="decimal"
      autocomplete="off"
      required
    />
    <div class="segmented" role="group" aria-label="When it was read">
      <button type="button" aria-pressed={@earlier_day is none} on.click={@earlier_day = none}>
        "Read just now"
      </button>
      <button type="button" aria-pressed={@earlier_day is not none} on.click={choose_earlier()}>
        "Read earlier"
      </button>
    </div>
    // allow(undrawn-field): with no day and no time, the reading is for now.
    if @earlier_day is some(day) {
      <div class="pair">
        <Field label="Day" name="day" type="date" value="{day}" required/>
        <Field
          label="Bangladesh time"
          name="clock"
          type="time"
          value={@unsent_at.map(river_time.clock_text) else ""}
          required
        />
      </div>
    }
    <div class="row"><button class="primary">"Send the reading"</button>children()</div>
    if @question is some(asked) {
      <QuestionDialog question={asked} on.decline={@question = none}/>
    }
  </form>
}

// A level that looks like a slip, and why.
data Question { level: Level, reason: Text }

// Yes sends the form that this is in again. The page only counts a refused form's text as saved
// after another press has sent it, so with dialog.confirm it would say that the level may have been
// lost.
view QuestionDialog(question: Question, on.decline) {
  live title = "Is {question.level} m right?"

  <dialog.AlertDialog class="confirm" aria-label={@title} on.close={on.decline()}>
    <h2>{@title}</h2>
    <p>{question.reason}</p>
    <div class="confirm-buttons">
      <button type="button" autofocus on.click={on.decline()}>"Let me correct it"</button>
      <button class="primary" name="is_yes" value="true">"Yes, save it"</button>
    </div>
  </dialog.AlertDialog>
}

pub view WithdrawButton(gauge_id: Str, observation: Observation) {
  live decision = calls.deciding_on(observation)
  live described = "{observation.level} m on {river_time.full_text(observation.at)}"

  <button
    class="ghost small"
    aria-label="Withdraw {@described}"
    on.click={
      detail = "Peaks will be worked out again without it."
      if await dialog.confirm(
        "Withdraw {@described}?",
        detail: detail,
        accept: "Withdraw it",
        is_destructive: true,
      ) {
        await Server.readings.withdraw(gauge_id, @decision.seen)
      }
    }
  >
    "Withdraw"
  </button>
}
