// The dialogs in which the officer describes a gauge and says where it is.
import widgets/dialog { Dialog }
import ../../src/gauges { ListedGauge }
import ./layout { Field }

pub view AddGaugeDialog(listed: [ListedGauge], on.close) {
  <Dialog aria-label="New gauge" on.close={on.close()}>
    <form
      on.submit={
        _ = await Server.gauges.add(form)
        await on.close()
      }
    >
      <h2>"New gauge"</h2>
      <div class="pair">
        <Field label="Name" name="name" required autofocus/>
        <Field label="District" name="district" required/>
        <Field label="Danger mark (m)" name="danger_mark" inputmode="decimal" required/>
        <Field
          label="Overdue after (hours)"
          name="fresh_hours"
          value="6"
          inputmode="numeric"
          required
        />
      </div>
      if not listed.is_empty() { <PlacementFields neighbors={listed}/> }
      <footer>
        <button class="primary">"Add"</button>
        <button type="button" on.click={on.close()}>"Cancel"</button>
      </footer>
    </form>
  </Dialog>
}

view PlacementFields(neighbors: [ListedGauge]) {
  <div class="pair">
    <label>
      "Position"
      <select name="place.side">
        <option value="below">"Downstream of"</option>
        <option value="above">"Upstream of"</option>
      </select>
    </label>
    <label>
      "Neighboring gauge"
      <select name="place.neighbor" value={neighbors.last()?.id else ""}>
        for neighbor in neighbors {
          <option value={neighbor.id}>{neighbor.details.name}</option>
        }
      </select>
    </label>
  </div>
  <Field
    label="Travel time (hours)"
    hint="How long a peak usually takes between the two."
    name="place.hours"
    inputmode="decimal"
    required
  />
}
