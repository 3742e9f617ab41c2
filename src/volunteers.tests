import calls { Edit }
import tasks
import test_tabs { css, role }
import server/scenarios
import server/scenarios { TestClient }
import ./account { signed_in }
import ./gauges
import ./main { play }
import ./people { invited }
import ./scenes { described, list_jamuna, report, volunteer_at }

with scenarios

fn volunteer_counts(officer: TestClient) -> List<Int> {
  officer.send(Server.gauges.list()).map(gauge => gauge.volunteers.size)
}

test "an officer gives a gauge to a volunteer, and takes it back" with test_tabs {
  play(() => {
    officer = signed_in("admin")
    (_, _) = (list_jamuna(officer), invited("amina"))
    tab = officer.open_tab("/gauges")
    tab.type("Volunteers at Chilmari", "ami")
    tab.click(role(:option))
    expect volunteer_counts(officer) == [0, 1, 0] and tab.has_text(css(".chip"), "amina")
    tab.click(css(".chip-remove"))
    expect volunteer_counts(officer) == [0, 0, 0]
  })
}

test "officers who assign at the same moment keep each other's volunteers" {
  play(() => {
    officer = signed_in("admin")
    gauge = list_jamuna(officer).chilmari
    (amina, babul) = (invited("amina").1, invited("babul").1)
    ids = [copy amina, amina, babul]
    simulate(only: [], () => {
      _ = tasks.map_index(3, i => officer.post_call(Server.volunteers.assign(gauge, ids[i])))
      expect volunteer_counts(officer) == [0, 2, 0]
    })
  })
}

test "someone who is disabled loses their gauges, and can't be given another" {
  play(() => {
    officer = signed_in("admin")
    river = list_jamuna(officer)
    (_, id) = volunteer_at(officer, river.chilmari, "amina")
    _ = volunteer_at(officer, river.chilmari, "babul")
    officer.send(Server.people.set_disabled(id, true))
    expect volunteer_counts(officer) == [0, 1, 0]
    expect officer.send(Server.volunteers.assign(river.chilmari, id)) fails e
      and e.message == "That person's account has been disabled."
  })
}

test "someone who is enabled again has no gauge, and their readings keep their name"
    with test_tabs {
  play(() => {
    officer = signed_in("admin")
    gauge = list_jamuna(officer).chilmari
    (amina, id) = volunteer_at(officer, gauge, "amina")
    report(amina, gauge, [(1h, 23.10)])
    for is_disabled in [true, false] { officer.send(Server.people.set_disabled(id, is_disabled)) }
    expect signed_in("amina")
      .open_tab("/report")
      .is_visible("You have no gauge yet. Ask the duty officer to give you one.")
    expect officer.open_tab("/gauges/{gauge}").texts(css("tbody td"))[..4]
      == ["1 Mar, 14:00", "23.10", "15 cm below the danger mark", "amina"]
  })
}

test "a gauge keeps its volunteers through an edit, but not one whose invitation is withdrawn" {
  play(() => {
    officer = signed_in("admin")
    gauge = list_jamuna(officer).chilmari
    officer.send(Server.people.invite("amina", "amina@example.com", :volunteer))
    invitee = officer.send(Server.people.list()).first_where(it => it.is_invited) else never
    officer.send(Server.volunteers.assign(gauge, invitee.id))
    change = Edit.of(described("Chilmari", 23.25), described("Chilmari", 23.70))
    _ = officer.send(Server.gauges.update(gauge, change))
    expect volunteer_counts(officer) == [0, 1, 0]
    officer.send(Server.people.withdraw(invitee.id))
    expect volunteer_counts(officer) == [0, 0, 0]
  })
}

test "a volunteer can't give themselves a gauge" {
  play(() => {
    (river, (amina, id)) = (list_jamuna(signed_in("admin")), invited("amina"))
    expect amina.send(Server.volunteers.assign(river.chilmari, id)) fails e and e.kind is :forbidden
  })
}
