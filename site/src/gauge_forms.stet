// The dialogs in which the officer describes a gauge and says where it is.
import editing { Draft }
import widgets/dialog { Dialog }
import ../../src/gauges { ListedGauge, Stretch }
import ./layout { DialogButtons, Field }

pub view AddGaugeDialog(listed: [ListedGauge], on.close) {
  <Dialog aria-label="New gauge" on.close={on.close()}>
    // allow(unchecked-edit): it only suggests the lowest gauge as the neighbor.
    <form
      on.submit={
        _ = await Server.gauges.add(form)
        await on.close()
      }
    >
      <h2>"New gauge"</h2>
      <div class="pair">
        <Field label="Name" name="name" required autofocus/>
        <Field label="District" name="district" required/>
        <Field label="Danger mark (m)" name="danger_mark" inputmode="decimal" required/>
        <Field
          label="Overdue after (hours)"
          name="fresh_hours"
          value="6"
          inputmode="numeric"
          required
        />
      </div>
      if not listed.is_empty() { <PlacementFields neighbors={listed}/> }
      <DialogButtons accept="Add" on.cancel={on.close()}/>
    </form>
  </Dialog>
}

pub view EditGaugeDialog(gauge: ListedGauge, on.close) {
  var draft = Draft.of(gauge.details)

  <Dialog aria-label="Edit a gauge" on.close={on.close()}>
    <form
      edits={edit @draft}
      key={gauge.id}
      on.submit={
        await Server.gauges.update(gauge.id, form)
        await on.close()
      }
    >
      <h2>"Edit {gauge.details.name}"</h2>
      <div class="pair">
        <Field label="Name" value={edit @draft.name} required autofocus/>
        <Field label="District" value={edit @draft.district} required/>
        <Field
          label="Danger mark (m)"
          value={edit @draft.danger_mark}
          inputmode="decimal"
          required
        />
        <Field
          label="Overdue after (hours)"
          value={edit @draft.fresh_hours}
          inputmode="numeric"
          required
        />
      </div>
      <DialogButtons accept="Save" on.cancel={on.close()}/>
    </form>
  </Dialog>
}

pub view TravelDialog(gauge: ListedGauge, stretch: Stretch, on.close) {
  var draft = Draft.of(stretch.hours)

  <Dialog aria-label="Travel time" on.close={on.close()}>
    <form
      edits={edit @draft}
      key={stretch.from_id}
      on.submit={
        await Server.gauges.set_travel(stretch.from_id, gauge.id, form)
        await on.close()
      }
    >
      <h2>"From {stretch.from_name} to {gauge.details.name}"</h2>
      <Field
        label="Travel time (hours)"
        value={edit @draft}
        inputmode="decimal"
        required
        autofocus
      />
      <DialogButtons accept="Save" on.cancel={on.close()}/>
    </form>
  </Dialog>
}

pub view MoveGaugeDialog(gauge: ListedGauge, listed: [ListedGauge], on.close) {
  <Dialog aria-label="Move a gauge" on.close={on.close()}>
    // allow(unchecked-edit): it only suggests the lowest gauge as the neighbor.
    <form
      on.submit={
        await Server.gauges.move(gauge.id, form)
        await on.close()
      }
    >
      <h2>"Move {gauge.details.name}"</h2>
      <PlacementFields neighbors={listed.filter(other => other.id != gauge.id)}/>
      <DialogButtons accept="Move" on.cancel={on.close()}/>
    </form>
  </Dialog>
}

view PlacementFields(neighbors: [ListedGauge]) {
  <div class="pair">
    <label>
      "Position"
      <select name="place.side">
        <option value="below">"Downstream of"</option>
        <option value="above">"Upstream of"</option>
      </select>
    </label>
    <label>
      "Neighboring gauge"
      <select name="place.neighbor" value={neighbors.last()?.id else ""}>
        for neighbor in neighbors {
          <option value={neighbor.id}>{neighbor.details.name}</option>
        }
      </select>
    </label>
  </div>
  <Field
    label="Travel time (hours)"
    hint="How long a peak usually takes between the two."
    name="place.hours"
    inputmode="decimal"
    required
  />
}
