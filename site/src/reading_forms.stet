// Reporting a level and withdrawing one, wherever a screen offers that.
import calls { CallError }
import time
import widgets/dialog
import widgets/toasts
import ../../share/river_time
import ../../share/units { Level, Observation }
import ../../src/board { Station }
import ../../src/readings
import ./layout { Field }
import ./river_clock { river_time_now }

// When the form says that the gauge was read. It may be hours before a level that wasn't saved is
// sent again, so its time is kept, even while "Read just now" is chosen. Otherwise "Read earlier"
// has just the day that it began with, which mustn't follow the clock.
type Timing = just_now(kept: Moment?) | earlier_on(day: time.Date) | earlier_at(kept: Moment)

fn Timing.as_just_now(self) -> Timing {
  match self {
    :just_now(_) => self
    :earlier_on(_) => :just_now(none)
    :earlier_at(kept) => :just_now(kept)
  }
}

fn Timing.as_earlier(self, now: Moment) -> Timing {
  match self {
    :just_now(none) => :earlier_on(river_time.date(now))
    :just_now(some(kept)) => :earlier_at(kept)
    :earlier_on(_) | :earlier_at(_) => self
  }
}

// What the day and the clock start as. "Read just now" has neither field.
fn Timing.suggestion(self) -> (time.Date, Text)? {
  match self {
    :just_now(_) => none
    :earlier_on(day) => (day, "")
    :earlier_at(kept) => (river_time.date(kept), river_time.clock_text(kept))
  }
}

fn entered_time(day: time.Date?, clock: time.TimeOfDay?) -> Moment? {
  river_time.moment(try day, try clock)
}

fn is_question(refusal: CallError) -> Bool { refusal.code == "surprising_level" }

// A question, an outage or a lapsed sign-in says nothing against when the gauge was read, so the
// next try needs that time. What's invalid is the time itself: it's in the future, it's too old or
// its minute is taken. Keeping it would only have the next try refused too.
fn keeps_the_time(refusal: CallError) -> Bool {
  is_question(refusal) or refusal.kind is not :invalid
}

// `children` goes beside the form's own button.
pub view ReadingForm(station: Station, now: Moment, on.saved, children: view()) {
  var timing = Timing.just_now(none)
  var question: Question? = none
  live is_just_now = @timing is :just_now(_)

  // The day and the clock are only drawn for an earlier reading, and `is_yes` only comes from the
  // question's own button. Returns the level if it was saved.
  fn send(level: Level, day: time.Date?, clock: time.TimeOfDay?, is_yes: Bool = false) -> Level? {
    is_checked = is_yes and @question?.level == level
    @question = none

    // The server's clock is the better one, so the page's only dates a later try.
    entered_at = entered_time(day, clock)
    read_at = entered_at else river_time_now() else now
    await Server.readings.report(station.id, level, entered_at, is_checked) catch refusal {
      handle_refusal(refusal, level, read_at)
      return none
    }

    level
  }

  // Asks about a surprising level. Any other refusal is passed on, for the form to show.
  fn handle_refusal(refusal: CallError, level: Level, read_at: Moment) {
    if keeps_the_time(refusal) { @timing = :earlier_at(read_at) }
    if not is_question(refusal) { fail refusal }
    @question = Question { level, reason: refusal.message }
  }

  // allow(unchecked-edit): it only suggests when the gauge was read.
  <form
    key={station.id}
    on.submit={
      if await send(form) is some(level) {
        toasts.show("Saved {level} m for {station.name}.", kind: :success)
        form.reset()
        @timing = :just_now(none)
        await on.saved()
      }
    }
  >
    <Field
      label="Water level at {station.name} (m)"
      hint="The danger mark is {station.status.danger_mark} m."
      name="level"
      class="level"
      inputmode="decimal"
      autocomplete="off"
      required
    />
    <div class="segmented" role="group" aria-label="When it was read">
      <button type="button" aria-pressed={@is_just_now} on.click={@timing = @timing.as_just_now()}>
        "Read just now"
      </button>
      <button
        type="button"
        aria-pressed={not @is_just_now}
        on.click={@timing = @timing.as_earlier(river_time_now() else now)}
      >
        "Read earlier"
      </button>
    </div>
    // allow(undrawn-field): with no day and no time, the reading is for now.
    if @timing.suggestion() is some((day, clock)) {
      <div class="pair">
        <Field label="Day" name="day" type="date" value="{day}" required/>
        <Field label="Bangladesh time" name="clock" type="time" value={clock} required/>
      </div>
    }
    <div class="row"><button class="primary">"Send the reading"</button>children()</div>
    if @question is some(asked) {
      <QuestionDialog question={asked} on.decline={@question = none}/>
    }
  </form>
}

// A level that looks like a slip, and why.
data Question { level: Level, reason: Text }

// Yes sends the form that this is in again. The page only counts a refused form's text as saved
// after another press has sent it, so with dialog.confirm it would say that the level may have been
// lost.
view QuestionDialog(question: Question, on.decline) {
  live title = "Is {question.level} m right?"

  <dialog.AlertDialog class="confirm" aria-label={@title} on.close={on.decline()}>
    <h2>{@title}</h2>
    <p>{question.reason}</p>
    <div class="confirm-buttons">
      <button type="button" autofocus on.click={on.decline()}>"Let me correct it"</button>
      <button class="primary" name="is_yes" value="true">"Yes, save it"</button>
    </div>
  </dialog.AlertDialog>
}

pub view WithdrawButton(gauge_id: Str, observation: Observation) {
  live decision = calls.deciding_on(observation)
  live described = "{observation.level} m on {river_time.full_text(observation.at)}"

  <button
    class="ghost small"
    aria-label="Withdraw {@described}"
    on.click={
      detail = "Peaks will be worked out again without it."
      if await dialog.confirm(
        "Withdraw {@described}?",
        detail: detail,
        accept: "Withdraw it",
        is_destructive: true,
      ) {
        await Server.readings.withdraw(gauge_id, @decision.seen)
      }
    }
  >
    "Withdraw"
  </button>
}
