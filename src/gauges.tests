import test_tabs { css }
import server/scenarios
import server/scenarios { TestClient }
import ./account { joined, signed_in }
import ./main { play }
import ./scenes { add_below, described, list_jamuna }

with scenarios

// The names from the top down, with the hours between them.
fn course(officer: TestClient) -> Text {
  officer.send(Server.gauges.list())
    .map(gauge => match gauge.stretch {
      some(stretch) => "{stretch.hours} {gauge.details.name}"
      none => Text(gauge.details.name)
    })
    .join(" ")
}

test "an officer lists two gauges, and is told about a mistake on the way" with test_tabs {
  play(() => {
    tab = signed_in("admin").open_tab("/gauges")
    for (name, mark) in [("Noonkhawa", "26.05"), ("Chilmari", "2325")] {
      tab.click("Add a gauge")
      tab.type("Name", name)
      tab.type("District", "Kurigram")
      tab.type("Danger mark (m)", mark)
      if name == "Chilmari" { tab.type("Travel time (hours)", "7.5") }
      tab.click("Add")
    }

    expect tab.is_visible("Enter metres between -10 and 200, such as 19.45.")
    tab.type("Danger mark (m)", "23.25")
    tab.click("Add")
    expect tab.texts(css(".gauge h2")) == ["Noonkhawa Kurigram", "Chilmari Kurigram"]
    expect tab.texts(css(".facts"))[1] == "Danger mark 23.25 m · overdue after 6 hours"
    expect tab.has_text(css(".stretch"), "7.5 hours")
  })
}

test "a gauge can go at the top or between two, and the other travel times stay" {
  play(() => {
    officer = signed_in("admin")
    river = list_jamuna(officer)
    _ = add_below(officer, river.chilmari, 5, "Fulchhari", 19.35)
    place = Placement { hours: 2.5, side: :above, neighbor: river.noonkhawa }
    _ = officer.send(Server.gauges.add(described("Border", 28.00), place))
    expect course(officer) == "Border 2.5 Noonkhawa 8.0 Chilmari 5.0 Fulchhari 9.0 Bahadurabad"
  })
}

test "a gauge can't land on or past the next one, repeat a name, or be nowhere" {
  play(() => {
    officer = signed_in("admin")
    river = list_jamuna(officer)
    expect add_below(officer, river.noonkhawa, each(8.0, 9.0), "Hatia", 24.30) fails e
      and e.message.starts_with("Chilmari is 8 hours below Noonkhawa.")
    expect add_below(officer, river.bahadurabad, 3, "CHILMARI", 24.30) fails e
      and e.message == "There's already a gauge called CHILMARI."
    expect officer.send(Server.gauges.add(described("Hatia", 24.30), none)) fails e
      and e.message.contains("say where this one is")
    expect course(officer) == "Noonkhawa 8.0 Chilmari 14.0 Bahadurabad"
  })
}

test "an officer corrects, moves and removes gauges" with test_tabs {
  play(() => {
    officer = signed_in("admin")
    _ = list_jamuna(officer)
    tab = officer.open_tab("/gauges")
    tab.click("Edit Chilmari")
    tab.type("Danger mark (m)", "23.70")
    tab.click("Save")
    expect tab.texts(css(".facts"))[1] == "Danger mark 23.70 m · overdue after 6 hours"

    tab.click("Change the travel time to Chilmari")
    tab.type("Travel time (hours)", "22")
    tab.click("Save")
    expect course(officer) == "Noonkhawa 22.0 Chilmari 14.0 Bahadurabad"

    tab.click("Move Noonkhawa")
    tab.type("Travel time (hours)", "3")
    tab.click("Move")
    expect course(officer) == "Chilmari 14.0 Bahadurabad 3.0 Noonkhawa"

    tab.click("Remove Bahadurabad")
    tab.click("Remove")
    expect tab.texts(css(".stretch span")) == ["17 hours"]
  })
}

test "a travel time from a screen that's out of date isn't saved" {
  play(() => {
    officer = signed_in("admin")
    river = list_jamuna(officer)
    (upper, lower) = (river.noonkhawa, river.chilmari)
    _ = officer.send(Server.gauges.set_travel(upper, lower, Edit.of(8.0, 6.0)))
    expect officer.send(Server.gauges.set_travel(upper, lower, Edit.of(8.0, 9.0))) fails e
      and e.code == "changed_elsewhere"
    expect officer.send(Server.gauges.set_travel(upper, lower, Edit.of(6.0, 0.0))) fails e
      and e.kind is :invalid

    _ = add_below(officer, upper, 2, "Hatia", 24.30)
    expect officer.send(Server.gauges.set_travel(upper, lower, Edit.of(6.0, 9.0))) fails e
      and e.message == "Those two gauges are no longer next to each other."
    expect course(officer) == "Noonkhawa 2.0 Hatia 4.0 Chilmari 14.0 Bahadurabad"
  })
}

test "a volunteer can't list a gauge" {
  play(() => {
    expect list_jamuna(joined("amina")) fails e and e.kind is :forbidden
  })
}
