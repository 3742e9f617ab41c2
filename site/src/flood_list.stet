// Where the officer keeps the past floods.
import calls
import editing { Draft }
import fields
import icons { Icon }
import extra/data_table
import widgets/dialog
import widgets/dialog { Dialog }
import ../../src/gauges { ListedGauge }
import ../../src/past_floods { ListedFlood }
import ./layout { DialogButtons, Field }

pub view PastFloods(floods: [ListedFlood], gauges: [ListedGauge]) {
  var is_adding = false
  var open_id: Text? = none

  <section class="floods">
    <header>
      <hgroup>
        <h2>"Past floods"</h2>
        <p>
          "A peak's height further down is estimated from how high these crested at each gauge."
        </p>
      </hgroup>
      <button on.click={@is_adding = true}><Icon name={icons.plus}/>"Add a flood"</button>
    </header>
    <FloodTable floods={floods} gauges={gauges} on.open={@open_id = value}/>
  </section>
  if @is_adding {
    <AddFloodDialog gauges={gauges} on.close={@is_adding = false}/>
  }
  if floods.first_where(it => it.id == @open_id) is some(flood) {
    <EditFloodDialog flood={flood} gauges={gauges} key={flood.id} on.close={@open_id = none}/>
  }
}

pub data Row { id: Text, name: Text, levels: Text }

pub Row is fields.Fields

fn as_row(flood: ListedFlood, gauges: [ListedGauge]) -> Row {
  known = flood.record.crests.filter_map(crest => {
    gauge = try gauges.first_where(it => it.id == crest.gauge_id)
    some("{gauge.details.name} {try crest.level} m")
  })

  Row { id: flood.id, name: flood.record.name, levels: known.join(", ") }
}

view FloodTable(floods: [ListedFlood], gauges: [ListedGauge], on.open: Text) {
  live rows = floods.map(flood => as_row(flood, gauges))
  live columns = [
    data_table.column("name", "Flood"),
    data_table.column("levels", "Crest levels", sortable: false, cell_class: "wrap"),
    data_table.actions_column("Edit or remove", width: 170),
  ]
  live table = data_table.table(@rows, row => row.id, @columns, default_sort: "name")

  <data_table.Table
    table={@table}
    label="Past floods"
    empty="With no past floods, estimates rest only on danger marks."
  >
    view cell(row, field) {
      match field {
        "actions" => if floods.first_where(it => it.id == row.id) is some(flood) {
          <FloodButtons flood={flood} on.open={on.open(row.id)}/>
        }
        else => "{@table.cell_text(row, field)}"
      }
    }
  </data_table.Table>
}

view FloodButtons(flood: ListedFlood, on.open) {
  live name = flood.record.name
  live decision = calls.deciding_on(flood.record)

  fn remove() {
    if await dialog.confirm("Remove the flood {@name}?", accept: "Remove", is_destructive: true) {
      await Server.past_floods.remove(flood.id, @decision.seen)
    }
  }

  <button class="ghost small" aria-label="Edit the flood {@name}" on.click={on.open()}>
    "Edit"
  </button>
  <button class="ghost small" aria-label="Remove the flood {@name}" on.click={await remove()}>
    "Remove"
  </button>
}

const guidance = "Enter its crest level at each gauge. Leave one blank if it's unknown."

view AddFloodDialog(gauges: [ListedGauge], on.close) {
  <Dialog aria-label="New past flood" on.close={on.close()}>
    // allow(unchecked-edit): its hidden fields only say which gauge each level is for.
    <form
      on.submit={
        _ = await Server.past_floods.add(form)
        await on.close()
      }
    >
      <h2>"New past flood"</h2>
      <Field label="Name" name="name" required autofocus/>
      <p class="muted">{guidance}</p>
      <div class="pair">
        for i, gauge in gauges {
          <input type="hidden" name="crests[{i}].gauge_id" value={gauge.id}/>
          <Field label="{gauge.details.name} (m)" name="crests[{i}].level" inputmode="decimal"/>
        }
      </div>
      <DialogButtons accept="Add" on.cancel={on.close()}/>
    </form>
  </Dialog>
}

view EditFloodDialog(flood: ListedFlood, gauges: [ListedGauge], on.close) {
  var draft = Draft.of(flood.record)

  <Dialog aria-label="Edit a past flood" on.close={on.close()}>
    <form
      edits={edit @draft}
      key={flood.id}
      on.submit={
        await Server.past_floods.update(flood.id, form)
        await on.close()
      }
    >
      <h2>"Edit the flood {flood.record.name}"</h2>
      <Field label="Name" value={edit @draft.name} required autofocus/>
      <p class="muted">{guidance}</p>
      <div class="pair">
        for i, crest in @draft.crests {
          gauge = gauges.first_where(it => it.id == crest.gauge_id.value()) else continue
          <Field
            label="{gauge.details.name} (m)"
            value={edit @draft.crests[i].level}
            inputmode="decimal"
          />
        }
      </div>
      <DialogButtons accept="Save" on.cancel={on.close()}/>
    </form>
  </Dialog>
}
