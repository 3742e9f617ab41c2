// The officer's list of volunteers to phone.
import icons { Icon }
import widgets/dialog { Dialog }
import ../../share/phone { dial_link }
import ../../src/board { Station }
import ../../src/call_list { Call, Contact }
import ./layout { Shell }
import ./peak_views { PeakOutlook }
import ./reading_forms { ReadingForm }
import ./river_clock { RiverClock }
import ./status_views { ConditionBadge, LatestReading }
import ./urgency { Urgency, rank }
import ./wording { ago_text }

view CallsScreen() at "/calls" in Shell {
  live roster = await Server.call_list.roster()

  // This is a copy, so that the form stays open if its gauge leaves the list meanwhile.
  var entering: Station? = none

  <title>"Who to phone"</title>
  <RiverClock as_of={@roster.as_of}>
    view content(now) {
      needs = rank(@roster.calls.map(call => call.station), now)

      <header>
        <hgroup>
          <h1>"Who to phone"</h1>
          <p>"Start at the top. Silent gauges with a peak due within 12 hours come first."</p>
        </hgroup>
      </header>
      if needs.is_empty() {
        <p class="empty">"Nobody needs a call. No gauge is overdue, and no peak is near one."</p>
      }
      <ol class="calls">
        for i, need in needs key @roster.calls[need.index].station.id {
          call = @roster.calls[need.index]
          <CallCard
            call={call}
            urgency={need.urgency}
            place={i + 1}
            now={now}
            on.enter={@entering = call.station}
          />
        }
      </ol>
      if @entering is some(station) {
        <Dialog aria-label="A reading by phone" on.close={@entering = none}>
          <div class="stack">
            <h2>"A reading by phone"</h2>
            <ReadingForm station={station} now={now} key={station.id} on.saved={@entering = none}>
              <button type="button" on.click={@entering = none}>"Cancel"</button>
            </ReadingForm>
          </div>
        </Dialog>
      }
    }
  </RiverClock>
}

view CallCard(call: Call, urgency: Urgency, place: Int, now: Moment, on.enter) {
  live station = call.station

  <li class="call card urgency-{urgency.name}">
    <span class="place" aria-hidden="true">"{place}"</span>
    <div class="why">
      <div class="row">
        <h2><a href="/gauges/{@station.id}">{@station.name}</a></h2>
        <ConditionBadge condition={@station.status.condition(now)}/>
      </div>
      <p class="reason">{urgency.label}</p>
      <LatestReading station={@station} now={now}/>
      <PeakOutlook station={@station} now={now}/>
    </div>
    <div class="who">
      for contact in call.contacts { <ContactRow contact={contact} now={now}/> }
      if call.contacts.is_empty() {
        <p class="alert warning">
          <span>"Nobody reads this gauge. " <a href="/gauges">"Give it to a volunteer."</a></span>
        </p>
      }
      <button class="enter" aria-label="Enter a reading for {@station.name}" on.click={on.enter()}>
        <Icon name={icons.pencil_line}/>"Enter a reading"
      </button>
    </div>
  </li>
}

view ContactRow(contact: Contact, now: Moment) {
  <div class="contact">
    <strong>{contact.name}</strong>
    if contact.phone is some(number) {
      <a class="button dial" href={dial_link(number)}><Icon name={icons.phone}/>{number}</a>
    } else {
      <a href="/people">"Add a phone number"</a>
    }
    <div class="outcome">
      <small class="last-call muted">
        if contact.last_call is some(call) {
          said = if call.outcome is :no_answer { "No answer" } else { "Will read it" }
          "{said} ({call.officer} rang {ago_text(call.at, now)})"
        } else {
          "Not rung lately"
        }
      </small>
      <button
        class="ghost small"
        aria-label="{contact.name} didn't answer"
        on.click={await Server.call_list.note_call(contact.id, :no_answer)}
      >
        <Icon name={icons.phone_missed}/>"Didn't answer"
      </button>
      <button
        class="ghost small"
        aria-label="{contact.name} will read it"
        on.click={await Server.call_list.note_call(contact.id, :will_read)}
      >
        <Icon name={icons.check}/>"Will read it"
      </button>
    </div>
  </div>
}
