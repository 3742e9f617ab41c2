// The field in which the officer says who reads a gauge. Each change is saved at once.
import text_search
import widgets/combobox { MultiSelect, Option }
import ../../src/gauges { ListedGauge }
import ../../src/people { Person }
import ../../src/volunteers

pub view VolunteerPicker(gauge: ListedGauge, everyone: [Person]) {
  var search = ""
  live chosen = everyone.filter(person => gauge.volunteers.has(person.id)).map(as_option)
  live offered = everyone
    .filter(person => not person.is_disabled and text_search.contains(person.name, @search))
    .map(as_option)

  fn save(picked: [Option]) {
    for person in picked.filter(it => not @chosen.has(it)) {
      Server.volunteers.assign(gauge.id, person.value)
    }

    for person in @chosen.filter(it => not picked.has(it)) {
      Server.volunteers.unassign(gauge.id, person.value)
    }
  }

  <MultiSelect
    aria-label="Volunteers at {gauge.details.name}"
    placeholder="Add a volunteer"
    chosen={@chosen}
    options={@offered}
    on.search={@search = value}
    on.change={save(value)}
  >
    // Anyone can join under any name, so the officer is shown the address too.
    view row(option) {
      {option.label} " "
      <small class="muted">
        {everyone.first_where(it => it.id == option.value)?.email else ""}
      </small>
    }
  </MultiSelect>
}

fn as_option(person: Person) -> Option { Option { value: person.id, label: person.name } }
