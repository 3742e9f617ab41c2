// Where the officer publishes notices and takes them down.
import widgets/dialog
import widgets/toasts
import ../../share/river_time
import ../../src/notices { PastNotice }
import ./layout { Shell }
import ./notice_views { NoticeCard }
import ./river_clock { RiverClock }

view NoticesScreen() at "/notices" in Shell {
  live history = await Server.notices.history()

  <title>"Notices"</title>
  <RiverClock as_of={@history.as_of}>
    view content(now) {
      // A notice may have ended since the server was last heard from.
      all = @history.notices.map(it => PastNotice {
        ..it,
        is_up: it.is_up and it.notice.ends_at > now,
      })

      up = all.filter(it => it.is_up)
      ended = all.filter(it => not it.is_up).sorted_by(it => now - it.notice.ends_at)

      <header>
        <hgroup><h1>"Notices"</h1><p>"Visitors see these at the top of the board."</p></hgroup>
      </header>
      <div class="columns">
        <div><NoticeForm/></div>
        <div class="stack">
          <h2>"On the board now"</h2>
          if up.is_empty() { <p class="empty">"No notice is up."</p> }
          for past in up { <NoticeRow past={past}/> }
          if not ended.is_empty() { <h2>"Ended"</h2> }
          for past in ended { <div class="ended"><NoticeRow past={past}/></div> }
        </div>
      </div>
    }
  </RiverClock>
}

view NoticeForm() {
  var typed = ""

  <form
    class="card"
    on.submit={
      await Server.notices.publish(form)
      form.reset()
      @typed = ""
      toasts.show("The notice is on the board.", kind: :success)
    }
  >
    <h2>"New notice"</h2>
    <div>
      <label>
        "What should people know?"
        <textarea name="text" required on.input={@typed = value}></textarea>
      </label>
      <small class="muted">"{@typed.char_count()} of 280 characters, in any language"</small>
    </div>
    <div class="pair">
      <label>
        "Kind"
        <select name="kind">
          <option value="update">"Update"</option>
          <option value="warning">"Warning"</option>
        </select>
      </label>
      <label>
        "Stays up for"
        <select name="hours" value="24">
          for hours in [6, 12, 24, 48, 72] { <option value="{hours}">"{hours} hours"</option> }
        </select>
      </label>
    </div>
    <button class="primary">"Publish"</button>
  </form>
}

view NoticeRow(past: PastNotice) {
  fn take_down() {
    if await dialog.confirm(
      "Take this notice down?",
      detail: past.notice.text,
      accept: "Take it down",
    ) {
      await Server.notices.take_down(past.id)
    }
  }

  <NoticeCard notice={past.notice}>
    <div class="row">
      <small class="by muted">
        "By {past.author}, until {river_time.full_text(past.notice.ends_at)}"
      </small>
      if past.is_up {
        <button class="small end" on.click={await take_down()}>"Take down"</button>
      }
    </div>
  </NoticeCard>
}
