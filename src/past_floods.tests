import tasks
import test_tabs { BrowserTab, css }
import server/scenarios
import server/scenarios { TestClient, kill, start, wait }
import ./account { signed_in }
import ./gauges { Placement }
import ./main { play }
import ./people { invited }
import ./scenes { Jamuna, add_2017_and_2019, add_below, add_flood, crested, described, list_jamuna }

with scenarios

fn two_floods() -> (TestClient, Jamuna) {
  officer = signed_in("admin")
  river = list_jamuna(officer)
  add_2017_and_2019(officer, river)
  (officer, river)
}

fn records(officer: TestClient) -> List<Text> {
  officer.send(Server.past_floods.list()).map(flood => {
    levels = flood.record.crests.map(it => it.level.map(level => "{level}") else "?")
    "{flood.record.name}: {levels.join(" ")}"
  })
}

const both: List<Text> = ["2017: 26.20 23.50 ?", "2019: 27.10 24.70 20.70"]

fn edit_first(officer: TestClient, record: Record) {
  first = officer.send(Server.past_floods.list())[0]
  _ = officer.send(Server.past_floods.update(first.id, Edit.of(first.record, record)))
}

test "past floods are still there after a restart" {
  play(() => {
    (officer, _) = two_floods()
    kill()
    start([])
    expect records(officer) == both
  })
}

test "no two floods have the same name" {
  name: PlaceName = each("2019", " 2019 ")
  play(() => {
    (officer, river) = two_floods()
    taken = "There's already a flood called {name}."
    expect add_flood(officer, name, river, [26.00]) fails e and e.message == taken
    expect edit_first(officer, crested(name, river, [26.20])) fails e and e.message == taken
    expect records(officer) == both
  })
}

test "a past flood's level can be 10 m from its danger mark, and no further" {
  play(() => {
    (officer, river) = two_floods()
    too_far: [Level] = [2.47, 13.24, 33.26]
    for level in too_far {
      expect add_flood(officer, "2020", river, [26.80, level]) fails e and e.kind is :invalid
      expect edit_first(officer, crested("2017", river, [26.80, level])) fails e
        and e.kind is :invalid
    }

    expect records(officer) == both
    edit_first(officer, crested("2017", river, [36.05, 13.25]))
    expect records(officer)[0] == "2017: 36.05 13.25 ?"
  })
}

test "a saved level that a new danger mark is far from doesn't block an edit" {
  play(() => {
    (officer, river) = two_floods()
    new_mark = Edit.of(described("Chilmari", 23.25), described("Chilmari", 5.00))
    _ = officer.send(Server.gauges.update(river.chilmari, new_mark))
    expect edit_first(officer, crested("2017", river, [26.20, 23.51])) fails e
      and e.kind is :invalid
    edit_first(officer, crested("August 2017", river, [26.25, 23.50]))
    expect records(officer)[0] == "August 2017: 26.25 23.50 ?"
  })
}

test "of two officers who add a 20th flood at once, one is refused" {
  play(() => {
    (officer, river) = two_floods()
    for year in 1990..2007 { add_flood(officer, "{year}", river, []) }
    officers = [copy officer, invited("rina", :officer).0]
    statuses = tasks.map([0, 1], i => {
      officers[i].post_call(Server.past_floods.add(crested("Flood {i}", river, []))).status()
    })

    expect statuses.count(status => status < 300) == 1
    before = records(officer)
    expect add_flood(officer, "2024", river, [26.00]) fails e
      and e.message == "There are already 20 past floods. Remove one first."
    expect records(officer) == before and before.size == 20
    edit_first(officer, crested("2017", river, [26.30]))
    expect records(officer)[0] == "2017: 26.30 ? ?"
  })
}

test "moving a gauge keeps its levels in past floods, and removing it removes them" {
  play(() => {
    (officer, river) = two_floods()
    place = Placement { hours: 3, side: :below, neighbor: river.bahadurabad }
    officer.send(Server.gauges.move(river.chilmari, place))
    expect records(officer) == ["2017: 26.20 ? 23.50", "2019: 27.10 20.70 24.70"]
    officer.send(Server.gauges.remove(river.chilmari, Seen.of(described("Chilmari", 23.25))))
    expect records(officer) == ["2017: 26.20 ?", "2019: 27.10 20.70"]
    expect add_flood(officer, "2020", river, [26.80, 23.30]) fails e
      and e.message == "That gauge is no longer on the list."
  })
}

test "a screen that's out of date can't edit or remove a flood" {
  play(() => {
    (officer, river) = two_floods()
    ListedFlood { id, record } = officer.send(Server.past_floods.list())[0]
    edit_first(officer, crested("2017", river, [26.30, 23.50]))
    stale = Edit.of(record, crested("2017", river, [26.40, 23.50]))
    expect officer.send(Server.past_floods.update(id, stale)) fails e
      and e.code == "changed_elsewhere"
    expect officer.send(Server.past_floods.remove(id, Seen.of(record))) fails e
      and e.code == "changed_elsewhere"
    expect records(officer)[0] == "2017: 26.30 23.50 ?"
  })
}

// Each flood's name, followed by its levels.
fn flood_rows(tab: BrowserTab) -> List<Text> {
  tab.texts(css(".floods tbody tr > :not(:last-child)"))
}

test "an officer adds, corrects and removes a flood, and is told about mistakes" with test_tabs {
  play(() => {
    officer = signed_in("admin")
    _ = list_jamuna(officer)
    tab = officer.open_tab("/gauges")
    slip = "That's 20.78 m from Chilmari's danger mark of 23.25 m."
    tab.click("Add a flood")
    tab.type("Name", "ব".repeat(41))
    tab.type("Noonkhawa (m)", "27.10")
    tab.type("Chilmari (m)", "2.47")
    tab.click("Add")
    expect tab.is_visible("Enter a name of up to 40 characters.")
    tab.type("Name", "2019")
    tab.click("Add")
    expect tab.is_visible(slip) and tab.is_focused("Chilmari (m)")
    tab.type("Chilmari (m)", "24.7")
    tab.click("Add")
    expect flood_rows(tab) == ["2019", "Noonkhawa 27.10 m, Chilmari 24.70 m"]

    tab.click("Edit the flood 2019")
    tab.type("Name", "July 2019")
    tab.type("Chilmari (m)", "2.47")
    tab.type("Bahadurabad (m)", "20.70")
    tab.click("Save")
    expect tab.is_visible(slip) and tab.is_focused("Chilmari (m)")
    tab.type("Chilmari (m)", "")
    tab.click("Save")
    expect flood_rows(tab) == ["July 2019", "Noonkhawa 27.10 m, Bahadurabad 20.70 m"]

    tab.click("Remove the flood July 2019")
    tab.click("Remove")
    expect tab.is_visible("With no past floods, estimates rest only on danger marks.")
  })
}

test "all 20 floods are on the screen" with test_tabs {
  play(() => {
    (officer, river) = two_floods()
    for year in 1990..2008 { add_flood(officer, "{year}", river, []) }
    expect officer.open_tab("/gauges").count(css(".floods tbody tr")) == 20
  })
}

test "a level that's being typed stays with its gauge while the gauges change" with test_tabs {
  is_new = each(true, false)
  play(() => {
    (officer, river) = two_floods()
    tab = officer.open_tab("/gauges")
    tab.click(if is_new { "Add a flood" } else { "Edit the flood 2017" })
    tab.type("Name", "2020")
    tab.type("Noonkhawa (m)", "26.80")
    tab.type("Bahadurabad (m)", "20.10")
    hatia = add_below(officer, river.noonkhawa, 2, "Hatia", 24.30)
    _ = add_below(officer, hatia, 2, "Ulipur", 24.00)
    officer.send(Server.gauges.remove(river.chilmari, Seen.of(described("Chilmari", 23.25))))
    wait(3s)

    // An edit's first press only shows what someone else has changed.
    if is_new {
      tab.click("Add")
    } else {
      for _ in 0..2 { tab.click("Save") }
    }

    expect records(officer).has("2020: 26.80 ? ? 20.10")
  })
}
